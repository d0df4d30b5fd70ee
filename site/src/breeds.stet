// The sizes of puppet that there are to wake, and the words that each may start on.
import ./chest { Chest }
import ./game { Game }
import ./lexicon { Lexicon }
import ./planner { can_fill }
import ./shape { Shape }

pub table Breed | title: Str | first_shape: Shape | deepest: Int {
  calf          | "Calf"     | [3, 4, 3]          | 22
  elephant      | "Elephant" | [3, 4, 4, 3]       | 30
  mammoth       | "Mammoth"  | [3, 4, 5, 4, 3]    | 38
}

table first_words(breed: Breed) -> Str {
  :calf     => "air ear nap hay sun mud bed dew oak sea tea fog owl ant elm pea hum rib toe map"
  :elephant => "tusk moon herd wake dawn rope wood star rain drum path lamp reed fern tent bell"
  :mammoth  => "dream sleep trunk stars grass river heart stone cloud plain brass ember march"
}

pub fn Breed.start(self, lexicon: Frozen<Lexicon>, seed: Int) -> Game {
  words = first_words(self).words().list()
  Game.start(lexicon, words[seed.floor_mod(words.size)], @first_shape, seed)
    else panic("The list can't fill the first chest.")
}

// Whether this is a word in the list, whose first chest familiar words can fill for this puppet.
pub spec fn Breed.can_start_at(self, lexicon: Lexicon, word: Str) -> Bool {
  word.size == @first_shape.size
    and lexicon.knows(word)
    and can_fill(lexicon, Chest { word, shape: @first_shape, said: [word] })
}

// Starts at a word of the player's choosing.
pub fn Breed.start_at(self, lexicon: Frozen<Lexicon>, word: Str, seed: Int) -> Game? {
  claim (result is not none) == @can_start_at(lexicon, word)

  if word.size != @first_shape.size or not lexicon.knows(word) { return none }
  Game.start(lexicon, word, @first_shape, seed)
}
