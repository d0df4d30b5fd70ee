// What one breath has to satisfy, and the judge of whether some ribs do.
import json { Json }
import ./lexicon { Lexicon }
import ./shape { RibLength, Shape }

// The word that's about to be breathed in, and the shape that its ribs must take. `used` has the
// ribs of all earlier breaths, and `said` has every word so far, including this one.
pub data Chest { word: Text, shape: Shape, used: List<Text> = [], said: List<Text> = [] }
  where word.size == shape.size

Chest is Json

// Why a rib can't go in its place.
pub type Flaw = empty | wrong_start | too_short | too_long | unknown | used | doubled

pub type Verdict =
  | good(word: Text)
  | flawed(place: Int, flaw: Flaw)
  | already_said(word: Text)
  | not_a_word(letters: Text)

// The brief's rule for one rib, which the code below is proved against.
pub spec fn Chest.is_good_rib(self, lexicon: Lexicon, ribs: [Text], place: Int) -> Bool {
  rib = ribs[place]
  rib.size == @shape[place]
    and rib[0] == @word[place]
    and lexicon.knows(rib)
    and not @used.has(rib)
    and every earlier in 0..place { ribs[earlier] != rib }
}

// The brief's rule for a whole breath.
pub spec fn Chest.is_good_breath(self, lexicon: Lexicon, ribs: [Text], new_word: Str) -> Bool {
  ribs.size == @word.size
    and new_word.size == @word.size
    and lexicon.knows(new_word)
    and not @said.has(new_word)
    and every place in 0..ribs.size {
      @is_good_rib(lexicon, ribs, place) and ribs[place][ribs[place].size - 1] == new_word[place]
    }
}

// Whether these are the ribs' last letters.
pub spec fn spells(ribs: [Text], word: Str) -> Bool {
  word.size == ribs.size and every place, rib in ribs { rib.bytes.last() == word[place] }
}

// A rib that's given twice is only flawed in its later place.
pub fn Chest.flaw(self, lexicon: Lexicon, ribs: [Text], place: Int) -> Flaw? {
  require 0 <= place < ribs.size and ribs.size == @word.size
  claim (result is none) == @is_good_rib(lexicon, ribs, place)

  // The reason that's given is true of the rib.
  claim match result {
    some(:empty) => ribs[place] == ""
    some(:wrong_start) => ribs[place].size > 0 and ribs[place][0] != @word[place]
    some(:too_short) => 0 < ribs[place].size < @shape[place]
    some(:too_long) => ribs[place].size > @shape[place]
    some(:unknown) => not lexicon.knows(ribs[place])
    some(:used) => @used.has(ribs[place])
    some(:doubled) => any earlier in 0..place { ribs[earlier] == ribs[place] }
    none => true
  }

  rib = ribs[place]
  if rib.is_empty() { return :empty }
  if rib[0] != @word[place] { return :wrong_start }
  if rib.size < @shape[place] { return :too_short }
  if rib.size > @shape[place] { return :too_long }
  if not lexicon.knows(rib) { return :unknown }
  if @used.has(rib) { return :used }
  if ribs[..place].has(rib) { return :doubled }
  none
}

pub fn Chest.judge(self, lexicon: Lexicon, ribs: [Text]) -> Verdict {
  require ribs.size == @word.size
  claim if result is :good(word) { @is_good_breath(lexicon, ribs, word) }
  claim every word: Text {
    if @is_good_breath(lexicon, ribs, word) { result == :good(word) }
  }

  // The first rib that's wrong is named, so only ribs that all fit can cost a cough.
  claim if result is :flawed(place, flaw) {
    0 <= place < ribs.size
      and @flaw(lexicon, ribs, place) == flaw
      and every earlier in 0..place { @is_good_rib(lexicon, ribs, earlier) }
  } else {
    every place in 0..ribs.size { @is_good_rib(lexicon, ribs, place) }
  }

  claim if result is :already_said(word) { spells(ribs, word) and @said.has(word) }
  claim every word: Text {
    if result is not :flawed(_, _) and spells(ribs, word) {
      (result == :not_a_word(word)) == not lexicon.knows(word)
    }
  }

  for place in 0..ribs.size {
    if @flaw(lexicon, ribs, place) is some(flaw) { return :flawed(place, flaw) }
  }

  endings = ribs.map(rib => rib[rib.size - 1])
  word = endings.utf8() else return :not_a_word(endings.utf8_lossy())
  if not lexicon.knows(word) { return :not_a_word(word) }
  if @said.has(word) { return :already_said(word) }
  :good(word)
}

// The chest just after a good breath, before it has deepened.
pub fn Chest.after(take self, ribs: [Text], new_word: Str) -> Chest {
  require new_word.size == @word.size

  Chest { word: new_word, shape: @shape, used: @used + ribs, said: @said + [new_word] }
}

pub fn Chest.with_shape(self, shape: [RibLength]) -> Chest {
  require shape.size == @word.size

  Chest { ..self, shape }
}
