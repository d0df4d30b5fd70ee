// What's saved of a game is the moves that were made. They're played again through the rules, so
// saved text that has been damaged or edited can't give a game that breaks them.
import json { Json }
import ./baskets
import ./breeds { Breed }
import ./chest { Chest }
import ./english { Edition, newest_edition }
import ./game { Game }
import ./lexicon { Lexicon }
import ./score { HintedPlace, Scorecard }

// What's kept of a breath that was taken back from `word`, whose chest had no way on. `chest` is
// the one that it was made at. `coughs` were made at `word`, and `hints_so_far` is how many places
// the whole game had hinted by then.
pub data GivenUpWord { chest: Chest, word: Text, coughs: u32, hints_so_far: u32 }
GivenUpWord is Json

// `exhales` has the ribs of each good breath and each cough. A game that names no `edition` of the
// list was saved when there was only one. `hinted` has the place of each hint, apart from any that
// were given before places were kept. The seed picks the first word, unless there's an `own_word`.
pub data Journal {
  breed: Breed,
  seed: u32,
  exhales: List<List<Text>> = [],
  hints: u32 = 0,
  edition: Edition = :first,
  hinted: List<HintedPlace> = [],
  own_word: Text? = none,
  given_up: List<GivenUpWord> = [],
}

Journal is Json { given_up as "retreats" }

pub fn Journal.new(breed: Breed, seed: u32) -> Journal {
  Journal { breed, seed, edition: newest_edition }
}

// Hints only cost points, and make no difference to the game.
pub fn Journal.has_same_game(self, other: Journal) -> Bool {
  claim result == (self == Journal { ..other, hints: @hints, hinted: @hinted })

  @breed == other.breed
    and @seed == other.seed
    and @edition == other.edition
    and @own_word == other.own_word
    and @exhales == other.exhales
    and @given_up == other.given_up
}

// Makes the move, unless this is no longer the game that the player saw.
pub fn Journal.move_on_from(edit self, seen: Journal, make_move: pure fn(edit Journal)) -> Bool {
  claim result == (old self).has_same_game(seen)
  claim result or identical(self, old self)

  if not @has_same_game(seen) { return false }
  make_move(edit self)
  true
}

pub fn Journal.add_hint(edit self, hinted: HintedPlace) {
  claim @hinted == old @hinted + [hinted] and @has_same_game(old self)
  claim if old @hinted.size >= old @hints { @hinted.size >= @hints }

  @hints = @hints.checked_add(1) else @hints
  @hinted.push(hinted)
}

// A hint that's been damaged would otherwise just stop costing anything.
pub fn Journal.do_hints_fit(self, game: Game) -> Bool {
  reached = game.chest.said + @given_up.map(it => copy it.word)
  @hinted.all(hint => reached.has(hint.word) and 0 <= hint.place < hint.word.size)
}

// The hinted places of this game's chests. A hint at a chest that she was taken back from only
// counts again if she returns to it by the same words.
pub fn Journal.hinted_in(self, game: Game) -> List<HintedPlace> {
  claim if @given_up.is_empty() { result == @hinted }

  var places = List<HintedPlace>()
  for at, hint in @hinted {
    if @given_up.first_where(it => it.word == hint.word and at < it.hints_so_far) is some(left) {
      if not game.chest.said.starts_with(left.chest.said + [left.word]) { continue }
    }

    places.push(hint)
  }

  places
}

// Every cough that counts, with those at chests that she has been taken back from.
pub fn Journal.coughs_in(self, game: Game) -> Int {
  game.coughs + @given_up.sum(it => Int(it.coughs))
}

// There's none if some hint's place is unknown.
pub fn Journal.scorecard(self, replay: Replay) -> Scorecard? {
  claim (result is none) == (@hinted.size < @hints)
  claim if result is some(card) { card.coughs == @coughs_in(replay.game) }

  if @hinted.size < @hints { return none }
  Scorecard(replay.game, replay.own_ribs, @hinted_in(replay.game), @coughs_in(replay.game))
}

// `own_ribs` are those that the player thought of, and didn't find in a basket. `strides`
// counts the good breaths since she woke. `moves` counts the exhales up to her last good breath,
// and `is_whole` is false if the player's own word or any exhale had to be skipped.
pub data Replay { game: Game, own_ribs: List<Text>, strides: Int, moves: Int, is_whole: Bool }

// The game before any move. A saved word that can't start it gives way to the seed's.
pub fn Journal.first_game(self, lexicon: Frozen<Lexicon>) -> Game {
  claim result.answer is not none and result.breaths.is_empty() and result.coughs == 0
  claim if @own_word is some(word) and @breed.can_start_at(lexicon, word) {
    result.chest == Chest { word, shape: @breed.first_shape, said: [word] }
      and result.seed == @seed
      and identical(result.lexicon, lexicon)
  } else {
    identical(result, @breed.start(lexicon, @seed))
  }

  if @own_word is some(word) and @breed.start_at(lexicon, word, @seed) is some(game) { return game }
  @breed.start(lexicon, @seed)
}

// The game as it stood after its first few moves.
pub spec fn Journal.game_after(self, lexicon: Frozen<Lexicon>, moves: Int) -> Game {
  played(@first_game(lexicon), @exhales[..moves])
}

spec fn played(start: Game, exhales: [List<Text>]) -> Game {
  ribs = exhales.last() else return start
  after_move(played(start, exhales[..exhales.size - 1]), ribs)
}

// This is only for the claims, and `replay` is proved to agree with it.
fn after_move(take game: Game, ribs: [Text]) -> Game {
  if game.answer is not none and ribs.size == game.chest.word.size { _ = game.exhale(ribs) }
  game
}

// Whether these ribs are a good breath or a cough, which are the only moves that the page saves.
spec fn fits(game: Game, ribs: [Text]) -> Bool {
  game.answer is not none
    and ribs.size == game.chest.word.size
    and game.chest.judge(game.lexicon, ribs) is :good(_) | :not_a_word(_)
}

// A move that the rules refuse is skipped, so that the ones made after it still count.
pub fn Journal.replay(self, lexicon: Frozen<Lexicon>) -> Replay {
  claim identical(result.game, @game_after(lexicon, @exhales.size))
  claim 0 <= result.moves <= @exhales.size and (result.moves == 0) == result.game.breaths.is_empty()
  claim every n in 0..result.moves {
    @game_after(lexicon, n).answer is not none
      and @game_after(lexicon, n).breaths.size < result.game.breaths.size
  }

  claim every n in result.moves..=@exhales.size {
    @game_after(lexicon, n).breaths == result.game.breaths
      and @game_after(lexicon, n).coughs <= result.game.coughs
      and (result.game.answer is not none or identical(@game_after(lexicon, n), result.game))
  }

  claim if result.moves > 0 {
    @game_after(lexicon, result.moves - 1).coughs == @game_after(lexicon, result.moves).coughs
  }

  claim result.game.chest.said.first() == @first_game(lexicon).chest.word
  claim result.is_whole
    == ((@own_word is none or @own_word == @first_game(lexicon).chest.word)
      and every n, ribs in @exhales { fits(@game_after(lexicon, n), ribs) })

  var game = @first_game(lexicon)
  is_word_kept = @own_word is none or @own_word == game.chest.word
  var own_ribs = List<Text>(), strides = 0, moves = 0
  for at, ribs in @exhales {
    invariant identical(game, @game_after(lexicon, at))
    invariant game.chest.said.first() == @first_game(lexicon).chest.word
    invariant 0 <= moves <= at and (moves == 0) == game.breaths.is_empty()
    invariant every n in 0..moves {
      @game_after(lexicon, n).answer is not none
        and @game_after(lexicon, n).breaths.size < game.breaths.size
    }

    invariant every n in moves..=at {
      @game_after(lexicon, n).breaths == game.breaths
        and @game_after(lexicon, n).coughs <= game.coughs
        and if game.answer is none {
          identical(@game_after(lexicon, n), game)
        } else {
          @game_after(lexicon, n).answer is not none
        }
    }

    invariant if moves > 0 {
      @game_after(lexicon, moves - 1).coughs == @game_after(lexicon, moves).coughs
    }

    invariant game.breaths.size + game.coughs <= at
    invariant (game.breaths.size + game.coughs == at)
      == every n in 0..at { fits(@game_after(lexicon, n), @exhales[n]) }

    if game.answer is none or ribs.size != game.chest.word.size { continue }
    dealt = baskets.deal(game)
    was_awake = game.is_awake
    if game.exhale(ribs) is not :good(_) { continue }
    moves = at + 1
    if was_awake { strides += 1 }
    for place, rib in ribs {
      if not dealt[place].has(rib) { own_ribs.push(rib) }
    }
  }

  is_whole = is_word_kept and game.breaths.size + game.coughs == @exhales.size
  Replay { game, own_ribs, strides, moves, is_whole }
}
