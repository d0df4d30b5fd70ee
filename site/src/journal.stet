// What's saved of a game: how it began, and the moves that were made. replay.stet plays them again.
import json { Json }
import ./breeds { Breed }
import ./chest { Chest }
import ./english { Edition, newest_edition }
import ./game { Game }
import ./score { HintedPlace }

// What's kept of a breath that was taken back from `word`, whose chest had no way on. `chest` is
// the one that it was made at. `coughs` were made at `word`, and `hints_so_far` is how many places
// the whole game had hinted by then.
pub data GivenUpWord { chest: Chest, word: Text, coughs: u32, hints_so_far: u32 }
GivenUpWord is Json

// `exhales` has the ribs of each good breath and each cough. A game that names no `edition` of the
// list was saved when there was only one. `hinted` has the place of each hint, apart from any that
// were given before places were kept. The seed picks the first word, unless there's an `own_word`.
pub data Journal {
  breed: Breed,
  seed: u32,
  exhales: List<List<Text>> = [],
  hints: u32 = 0,
  edition: Edition = :first,
  hinted: List<HintedPlace> = [],
  own_word: Text? = none,
  given_up: List<GivenUpWord> = [],
}

Journal is Json { given_up as "retreats" }

pub fn Journal.new(breed: Breed, seed: u32) -> Journal {
  Journal { breed, seed, edition: newest_edition }
}

// Hints only cost points, and make no difference to the game.
pub fn Journal.has_same_game(self, other: Journal) -> Bool {
  claim result == (self == Journal { ..other, hints: @hints, hinted: @hinted })

  @breed == other.breed
    and @seed == other.seed
    and @edition == other.edition
    and @own_word == other.own_word
    and @exhales == other.exhales
    and @given_up == other.given_up
}

// Makes the move, unless this is no longer the game that the player saw.
pub fn Journal.move_on_from(edit self, seen: Journal, make_move: pure fn(edit Journal)) -> Bool {
  claim result == (old self).has_same_game(seen)
  claim result or identical(self, old self)

  if not @has_same_game(seen) { return false }
  make_move(edit self)
  true
}

pub fn Journal.add_hint(edit self, hinted: HintedPlace) {
  claim @hinted == old @hinted + [hinted] and @has_same_game(old self)
  claim if old @hinted.size >= old @hints { @hinted.size >= @hints }

  @hints = @hints.checked_add(1) else @hints
  @hinted.push(hinted)
}

// A hint that's been damaged would otherwise just stop costing anything.
pub fn Journal.do_hints_fit(self, game: Game) -> Bool {
  reached = game.chest.said + @given_up.map(it => copy it.word)
  @hinted.all(hint => reached.has(hint.word) and 0 <= hint.place < hint.word.size)
}
