// A list of words, arranged for the questions that the game asks of it.

// The game accepts any word that's known, but offers only familiar ones, so that no puzzle depends
// on a word that few people have met. It also keeps away from those that it shuns, such as a slur.
pub type Lexicon {
  pub readonly known: Set<Text> = Set(),
  pub readonly shunned: List<Text> = [],
  familiar_by_size: Map<Int, List<Text>> = Map(),
  familiar_by_start: Map<(u8, Int), List<Text>> = Map(),
}
  claim every size, words in @familiar_by_size {
    every word in words { @known.has(word) and word.size == size }
  }
  claim every start, words in @familiar_by_start {
    every word in words {
      @known.has(word) and word.size == start.1 > 0 and word[0] == start.0
    }
  }
  claim every word in @shunned { not (@familiar_by_size.get(word.size) else []).has(word) }
  // Both arrangements have the same words.
  claim every word: Text {
    (@familiar_by_size.get(word.size) else []).has(word)
      == (word.size > 0 and (@familiar_by_start.get((word[0], word.size)) else []).has(word))
  }

pub spec fn Lexicon.is_familiar(self, word: Str) -> Bool { @familiar(word.size).has(word) }

pub fn Lexicon.new(familiar: [Text], unfamiliar: [Text] = [], shunned: [Text] = []) -> Lexicon {
  // It knows just the words that it was given, and offers just the familiar ones that aren't
  // shunned.
  claim every word: Text {
    result.knows(word) == (result.is_familiar(word) or unfamiliar.has(word) or shunned.has(word))
  }

  claim every word: Text {
    result.is_familiar(word) == (familiar.has(word) and word != "" and not shunned.has(word))
  }

  claim result.shunned == shunned

  // A word that's already known is passed over, so a shunned one never becomes familiar.
  var lexicon = Lexicon { known: Set.of(shunned), shunned }
  for at, word in familiar {
    invariant every other: Text {
      lexicon.knows(other) == ((familiar[..at].has(other) and other != "") or shunned.has(other))
        and lexicon.is_familiar(other) == (lexicon.knows(other) and not shunned.has(other))
    }

    if word.is_empty() or lexicon.knows(word) { continue }
    lexicon.known.add(word)
    lexicon.familiar_by_size.get_or_insert(word.size, []).push(word)
    lexicon.familiar_by_start.get_or_insert((word[0], word.size), []).push(word)
  }

  for word in unfamiliar { lexicon.known.add(word) }

  lexicon
}

pub fn Lexicon.knows(self, word: Str) -> Bool { @known.has(word) }

pub fn Lexicon.familiar(self, size: Int) -> [Text] { @familiar_by_size.get(size) else [] }

pub fn Lexicon.familiar_starting(self, first: u8, size: Int) -> [Text] {
  claim every word: Text {
    result.has(word) == (@is_familiar(word) and word.size == size and word[0] == first)
  }

  @familiar_by_start.get((first, size)) else []
}
