// Chooses each chest, from among those that unused words can fill.
import random { Rng }
import ./chest { Chest }
import ./lexicon { Lexicon }
import ./shape { Shape, deeper_shapes, depth, is_deeper, is_rounded }

// One way to fill a chest.
pub data Answer { ribs: List<Text>, word: Text }

pub data Plan { chest: Chest, answer: Answer }

pub spec fn Plan.is_sound(self, lexicon: Lexicon) -> Bool {
  @chest.is_good_breath(lexicon, @answer.ribs, @answer.word)
}

// Deepens a chest that has just breathed, by as near to `growth` letters as the words allow.
// Returns none if the familiar words can't fill any of the shapes that it could take.
pub fn deepen(lexicon: Lexicon, chest: Chest, growth: Int, edit rng: Rng) -> Plan? {
  claim if result is some(plan) {
    plan.is_sound(lexicon)
      and plan.chest == Chest { ..chest, shape: plan.chest.shape }
      and is_deeper(plan.chest.shape, chest.shape)
      and is_rounded(plan.chest.shape)
  }

  var shapes = deeper_shapes(chest.shape)
  rng.shuffle(edit shapes)
  shapes.sort_by(shape => (depth(shape) - depth(chest.shape) - growth).abs())
  for shape in shapes {
    deeper = chest.with_shape(shape)
    if fill(lexicon, deeper, edit rng) is some(answer) { return Plan { chest: deeper, answer } }
  }

  none
}

// Finds an answer among the familiar words. It prefers one whose word can be breathed in turn, so
// that a player who follows the hints isn't led to a dead end.
pub fn fill(lexicon: Lexicon, chest: Chest, edit rng: Rng) -> Answer? {
  claim if result is some(answer) { chest.is_good_breath(lexicon, answer.ribs, answer.word) }

  var words = spellable_words(lexicon, chest)
  var dead_end: Answer? = none
  rng.shuffle(edit words)
  for word in words {
    answer = spell(lexicon, chest, word, edit rng) else continue
    if can_go_on(lexicon, (copy chest).after(answer.ribs, word)) { return answer }
    if dead_end is none { dead_end = answer }
  }

  dead_end
}

fn can_go_on(lexicon: Lexicon, chest: Chest) -> Bool {
  shapes = deeper_shapes(chest.shape)
  shapes.is_empty()
    or shapes.any(shape => not spellable_words(lexicon, chest.with_shape(shape)).is_empty())
}

// The new words for whose every letter there's an unused rib. This is a quick sieve, which doesn't
// notice if two letters need the same rib.
fn spellable_words(lexicon: Lexicon, chest: Chest) -> List<Text> {
  claim every word in result { is_new_word(lexicon, chest, word) }

  endings = List.filled_by(chest.word.size, place => unused_endings(lexicon, chest, place))
  lexicon.familiar(chest.word.size).filter(word => {
    not chest.said.has(word) and every place in 0..word.size { endings[place].has(word[place]) }
  })
}

spec fn is_new_word(lexicon: Lexicon, chest: Chest, word: Str) -> Bool {
  lexicon.knows(word) and word.size == chest.word.size and not chest.said.has(word)
}

fn unused_endings(lexicon: Lexicon, chest: Chest, place: Int) -> Set<u8> {
  Set.of(unused_ribs(lexicon, chest, place).map(rib => rib[rib.size - 1]))
}

// The familiar words that could go in one place of the chest.
pub fn unused_ribs(lexicon: Lexicon, chest: Chest, place: Int) -> List<Text> {
  lexicon.familiar_starting(chest.word[place], chest.shape[place])
    .filter(rib => not chest.used.has(rib))
}

// Picks a rib for each letter of `word`. Two places only compete for a rib if they want just the
// same ones, so no pick has to be taken back.
fn spell(lexicon: Lexicon, chest: Chest, word: Str, edit rng: Rng) -> Answer? {
  proved require is_new_word(lexicon, chest, word)
  claim if result is some(answer) {
    answer.word == word and chest.is_good_breath(lexicon, answer.ribs, word)
  }

  var ribs = List<Text>()
  for place in 0..chest.word.size {
    invariant ribs.size == place and every done in 0..place {
      chest.is_good_rib(lexicon, ribs, done) and ribs[done][ribs[done].size - 1] == word[done]
    }

    choices = unused_ribs(lexicon, chest, place)
      .filter(rib => rib[rib.size - 1] == word[place] and not ribs.has(rib))
    if choices.is_empty() { return none }
    ribs.push(choices[rng.below(choices.size)])
  }

  Answer { ribs, word }
}
