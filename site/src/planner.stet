// Chooses each chest, from among those that unused words can fill.
import random { Rng }
import ./chest { Chest }
import ./lexicon { Lexicon }
import ./shape { Shape, can_follow, deeper_shapes, depth }

// One way to fill a chest.
pub data Answer { ribs: List<Text>, word: Text }

pub data Plan { chest: Chest, answer: Answer }

// Whether this is a good breath, made only of familiar words.
pub spec fn Answer.fills(self, lexicon: Lexicon, chest: Chest) -> Bool {
  chest.is_good_breath(lexicon, @ribs, @word)
    and lexicon.is_familiar(@word)
    and every rib in @ribs { lexicon.is_familiar(rib) }
}

pub spec fn can_fill(lexicon: Lexicon, chest: Chest) -> Bool {
  any answer: Answer { answer.fills(lexicon, chest) }
}

// Whether a chest that has just breathed could take this shape next.
pub spec fn is_option(lexicon: Lexicon, chest: Chest, next: Shape) -> Bool {
  can_follow(next, chest.shape) and can_fill(lexicon, Chest { ..chest, shape: next })
}

pub spec fn can_deepen(lexicon: Lexicon, chest: Chest) -> Bool {
  any next: Shape { is_option(lexicon, chest, next) }
}

// A dead end is a breath that leaves her short of the deepest chest, with no next one to take.
pub spec fn Answer.is_dead_end(self, lexicon: Lexicon, chest: Chest) -> Bool {
  any next: Shape { can_follow(next, chest.shape) }
    and not can_deepen(lexicon, chest.after(@ribs, @word))
}

// An answer may be a dead end only if no word is sure to avoid one, whichever ribs spell it.
pub spec fn Answer.is_safest(self, lexicon: Lexicon, chest: Chest) -> Bool {
  not @is_dead_end(lexicon, chest) or every other: Answer {
    if other.fills(lexicon, chest) { can_be_dead_end(lexicon, chest, other.word) }
  }
}

// Whether some familiar ribs that spell this word are a dead end.
spec fn can_be_dead_end(lexicon: Lexicon, chest: Chest, word: Str) -> Bool {
  any answer: Answer {
    answer.word == word and answer.fills(lexicon, chest) and answer.is_dead_end(lexicon, chest)
  }
}

// Whether no other option would come nearer to gaining `growth` letters.
pub spec fn is_nearest(lexicon: Lexicon, chest: Chest, next: Shape, growth: Int) -> Bool {
  every other: Shape {
    if is_option(lexicon, chest, other) {
      (depth(next) - depth(chest.shape) - growth).abs()
        <= (depth(other) - depth(chest.shape) - growth).abs()
    }
  }
}

// Deepens a chest that has just breathed, by as near to `growth` letters as the words allow.
// Returns none if the familiar words can't fill any of the shapes that it could take.
pub fn deepen(lexicon: Lexicon, chest: Chest, growth: Int, edit rng: Rng) -> Plan? {
  claim if result is some(plan) {
    plan.answer.fills(lexicon, plan.chest)
      and plan.answer.is_safest(lexicon, plan.chest)
      and plan.chest == Chest { ..chest, shape: plan.chest.shape }
      and can_follow(plan.chest.shape, chest.shape)
  }

  claim if result is some(plan) { is_nearest(lexicon, chest, plan.chest.shape, growth) }
  claim if result is none { not can_deepen(lexicon, chest) }

  var shapes = deeper_shapes(chest.shape)
  rng.shuffle(edit shapes)
  shapes.sort_by(shape => (depth(shape) - depth(chest.shape) - growth).abs())
  for at, shape in shapes {
    invariant every tried in shapes[..at] { not is_option(lexicon, chest, tried) }

    deeper = chest.with_shape(shape)
    if fill(lexicon, deeper, edit rng) is some(answer) { return Plan { chest: deeper, answer } }
  }

  none
}

// Finds an answer among the familiar words. It prefers one whose word can be breathed in turn, so
// that a player who follows the hints isn't led to a dead end.
pub fn fill(lexicon: Lexicon, chest: Chest, edit rng: Rng) -> Answer? {
  claim if result is some(answer) { answer.fills(lexicon, chest) }
  claim if result is some(answer) { answer.is_safest(lexicon, chest) }
  claim if result is none { not can_fill(lexicon, chest) }

  var words = spellable_words(lexicon, chest)
  var dead_end: Answer? = none
  rng.shuffle(edit words)
  for at, word in words {
    invariant every other: Answer {
      if other.fills(lexicon, chest) and words[..at].has(other.word) {
        dead_end is not none and can_be_dead_end(lexicon, chest, other.word)
      }
    }

    answer = spell(lexicon, chest, word, edit rng) else continue
    if answer.avoids_dead_end(lexicon, chest) { return answer }
    if dead_end is none { dead_end = answer }
  }

  dead_end
}

pub fn Answer.avoids_dead_end(self, lexicon: Lexicon, chest: Chest) -> Bool {
  require @word.size == chest.word.size
  claim result == not @is_dead_end(lexicon, chest)

  next = (copy chest).after(@ribs, @word)
  shapes = deeper_shapes(chest.shape)
  shapes.is_empty() or shapes.any(shape => has_answer(lexicon, next.with_shape(shape)))
}

fn has_answer(lexicon: Lexicon, chest: Chest) -> Bool {
  claim result == can_fill(lexicon, chest)

  // Any picks will do, and drawing them from the game's numbers would change what a seed is dealt.
  var rng = random.new(0)
  words = spellable_words(lexicon, chest)
  for at, word in words {
    invariant every other: Answer {
      if other.fills(lexicon, chest) { not words[..at].has(other.word) }
    }

    if spell(lexicon, chest, word, edit rng) is not none { return true }
  }

  false
}

// The new words for whose every letter there's an unused rib. This is a quick sieve, which doesn't
// notice if two letters need the same rib.
fn spellable_words(lexicon: Lexicon, chest: Chest) -> List<Text> {
  claim every word in result { is_new_word(lexicon, chest, word) }
  claim every answer: Answer {
    if answer.fills(lexicon, chest) { result.has(answer.word) }
  }

  endings = List.filled_by(chest.word.size, place => unused_endings(lexicon, chest, place))
  prove every answer: Answer {
    if answer.fills(lexicon, chest) { has_endings(answer.word, endings) }
  }

  lexicon.familiar(chest.word.size)
    .filter(word => not chest.said.has(word) and has_endings(word, endings))
}

fn has_endings(word: Str, endings: [Set<u8>]) -> Bool {
  word.size == endings.size and every place in 0..word.size { endings[place].has(word[place]) }
}

spec fn is_new_word(lexicon: Lexicon, chest: Chest, word: Str) -> Bool {
  lexicon.is_familiar(word) and word.size == chest.word.size and not chest.said.has(word)
}

fn unused_endings(lexicon: Lexicon, chest: Chest, place: Int) -> Set<u8> {
  require 0 <= place < chest.word.size
  claim every rib: Text {
    if is_spare(lexicon, chest, place, rib) { result.has(rib[rib.size - 1]) }
  }

  Set.of(unused_ribs(lexicon, chest, place).map(rib => rib[rib.size - 1]))
}

// Whether this is a familiar word that could go in one place of the chest.
pub spec fn is_spare(lexicon: Lexicon, chest: Chest, place: Int, rib: Str) -> Bool {
  lexicon.is_familiar(rib)
    and rib.size == chest.shape[place]
    and rib[0] == chest.word[place]
    and not chest.used.has(rib)
}

pub fn unused_ribs(lexicon: Lexicon, chest: Chest, place: Int) -> List<Text> {
  require 0 <= place < chest.word.size
  claim every rib: Text { result.has(rib) == is_spare(lexicon, chest, place, rib) }

  lexicon.familiar_starting(chest.word[place], chest.shape[place])
    .filter(rib => not chest.used.has(rib))
}

// Picks a rib for each letter of `word`. Two places only compete for a rib if they want just the
// same ones, so no pick has to be taken back.
fn spell(lexicon: Lexicon, chest: Chest, word: Str, edit rng: Rng) -> Answer? {
  proved require is_new_word(lexicon, chest, word)
  claim if result is some(answer) { answer.word == word and answer.fills(lexicon, chest) }
  claim if result is none {
    every other: Answer {
      if other.fills(lexicon, chest) { other.word != word }
    }
  }

  var ribs = List<Text>()
  for place in 0..chest.word.size {
    invariant ribs.size == place and is_start(lexicon, chest, word, ribs)

    choices = unused_ribs(lexicon, chest, place)
      .filter(rib => rib[rib.size - 1] == word[place] and not ribs.has(rib))
    if choices.is_empty() {
      prove every other: Answer {
        if other.fills(lexicon, chest) { other.word != word }
      } by {
        if other.word == word { a_rib_is_left(lexicon, chest, word, ribs, other.ribs, 0) }
      }

      return none
    }

    ribs.push(choices[rng.below(choices.size)])
  }

  Answer { ribs, word }
}

spec fn is_choice(lexicon: Lexicon, chest: Chest, word: Str, place: Int, rib: Str) -> Bool {
  is_spare(lexicon, chest, place, rib) and rib[rib.size - 1] == word[place]
}

// Whether these ribs spell the start of `word`, or all of it.
spec fn is_start(lexicon: Lexicon, chest: Chest, word: Str, ribs: [Text]) -> Bool {
  ribs.size <= word.size and word.size == chest.word.size and every place, rib in ribs {
    is_choice(lexicon, chest, word, place, rib)
      and every earlier in 0..place { ribs[earlier] != rib }
  }
}

// If there's a `whole` answer, no picks can use up the next place's choices. The proof trades each
// pick into that answer in turn, swapping two of its ribs if it already has the pick elsewhere.
proof fn a_rib_is_left(
  lexicon: Lexicon,
  chest: Chest,
  word: Str,
  picks: [Text],
  whole: [Text],
  traded: Int,
) {
  require is_start(lexicon, chest, word, picks) and is_start(lexicon, chest, word, whole)
  require 0 <= traded <= picks.size < whole.size
  require every place in 0..traded { whole[place] == picks[place] }
  claim any rib: Text {
    is_choice(lexicon, chest, word, picks.size, rib) and not picks.has(rib)
  }

  decreases picks.size - traded

  if traded == picks.size {
    // The answer now starts with the picks, so its next rib isn't one of them.
    prove is_choice(lexicon, chest, word, traded, whole[traded]) and not picks.has(whole[traded])
  } else {
    other = whole.find(picks[traded]) else traded
    swapped = whole.with_item_at(other, whole[traded]).with_item_at(traded, picks[traded])
    a_rib_is_left(lexicon, chest, word, picks, swapped, traded + 1)
  }
}
