// What's saved of a game: how it began, and the moves that were made. replay.stet plays them again.
import json { Json }
import ./breeds { Breed }
import ./chest { Chest }
import ./english { Edition, newest_edition }
import ./score { HintedPlace }

// What's kept of a breath that was taken back, because the chest that it led to had no way on.
pub data GivenUpWord {
  // The chest that she's back at.
  chest: Chest,
  // The word that the breath spelled.
  word: Text,
  // The coughs that were made at that word's chest. They've left `exhales`, but still count.
  coughs: u32,
  // How many places the whole game had hinted by then, which tells earlier hints from later ones.
  hints_so_far: u32,
}

GivenUpWord is Json

pub data Journal {
  breed: Breed,
  // It picks the chests and the baskets, and the first word unless there's an `own_word`.
  seed: u32,
  // The ribs of each good breath and each cough.
  exhales: List<List<Text>> = [],
  hints: u32 = 0,
  // A game that names no edition of the list was saved when there was only one.
  edition: Edition = :first,
  // The place of each hint, in order, apart from any that were given before places were kept.
  hinted: List<HintedPlace> = [],
  own_word: Text? = none,
  given_up: List<GivenUpWord> = [],
}

Journal is Json { given_up as "retreats" }

pub fn Journal.new(breed: Breed, seed: u32) -> Journal {
  Journal { breed, seed, edition: newest_edition }
}

// Hints only cost points, and make no difference to the game.
pub fn Journal.has_same_game(self, other: Journal) -> Bool {
  claim result == (self == Journal { ..other, hints: @hints, hinted: @hinted })

  @breed == other.breed
    and @seed == other.seed
    and @edition == other.edition
    and @own_word == other.own_word
    and @exhales == other.exhales
    and @given_up == other.given_up
}

// Makes the move, unless this is no longer the game that the player saw.
pub fn Journal.move_on_from(edit self, seen: Journal, make_move: pure fn(edit Journal)) -> Bool {
  claim result == (old self).has_same_game(seen)
  claim result or identical(self, old self)

  if not @has_same_game(seen) { return false }
  make_move(edit self)
  true
}

pub fn Journal.add_hint(edit self, hinted: HintedPlace) {
  claim @hinted == old @hinted + [hinted] and @has_same_game(old self)
  claim if old @hinted.size >= old @hints { @hinted.size >= @hints }

  @hints = @hints.checked_add(1) else @hints
  @hinted.push(hinted)
}
