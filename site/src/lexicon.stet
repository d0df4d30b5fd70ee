// A list of words, arranged for the questions that the game asks of it.

// The game accepts any word that's known, but offers only familiar ones, so that no puzzle depends
// on a word that few people have met.
pub type Lexicon {
  known: Set<Text> = Set(),
  familiar_by_size: Map<Int, List<Text>> = Map(),
  familiar_by_start: Map<(u8, Int), List<Text>> = Map(),
}
  claim every size, words in @familiar_by_size {
    every word in words { @known.has(word) and word.size == size }
  }
  claim every start, words in @familiar_by_start {
    every word in words {
      @known.has(word) and word.size == start.1 > 0 and word[0] == start.0
    }
  }

pub fn Lexicon.new(familiar: [Text], unfamiliar: [Text] = []) -> Lexicon {
  var lexicon = Lexicon {}
  for word in familiar {
    if word.is_empty() or lexicon.knows(word) { continue }
    lexicon.known.add(word)
    lexicon.familiar_by_size.get_or_insert(word.size, []).push(word)
    lexicon.familiar_by_start.get_or_insert((word[0], word.size), []).push(word)
  }

  for word in unfamiliar { lexicon.known.add(word) }

  lexicon
}

pub fn Lexicon.knows(self, word: Str) -> Bool { @known.has(word) }

pub fn Lexicon.size(self) -> Int { @known.size }

pub fn Lexicon.familiar(self, size: Int) -> [Text] { @familiar_by_size.get(size) else [] }

pub fn Lexicon.familiar_starting(self, first: u8, size: Int) -> [Text] {
  @familiar_by_start.get((first, size)) else []
}
