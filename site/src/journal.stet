// What's saved of a game is the moves that were made. They're played again through the rules, so
// saved text that has been damaged or edited can't give a game that breaks them.
import json { Json }
import ./baskets
import ./breeds { Breed }
import ./game { Game }
import ./lexicon { Lexicon }

// `exhales` has the ribs of each good breath and each cough.
pub data Journal { breed: Breed, seed: u32, exhales: List<List<Text>> = [], hints: u32 = 0 }
Journal is Json

// `own_ribs` are those that the player thought of, and didn't find in a basket. `strides`
// counts the good breaths since she woke.
pub data Replay { game: Game, own_ribs: List<Text>, strides: Int }

// The game that comes of making these moves, one after another.
pub spec fn played(start: Game, exhales: [List<Text>]) -> Game {
  ribs = exhales.last() else return start
  after_move(played(start, exhales[..exhales.size - 1]), ribs)
}

// This is only for the claims, and `replay` is proved to agree with it.
fn after_move(take game: Game, ribs: [Text]) -> Game {
  if game.answer is not none and ribs.size == game.chest.word.size { _ = game.exhale(ribs) }
  game
}

// A move that the rules refuse is skipped, so that the ones made after it still count.
pub fn Journal.replay(self, lexicon: Frozen<Lexicon>) -> Replay {
  claim identical(result.game, played(@breed.start(lexicon, @seed), @exhales))

  var game = @breed.start(lexicon, @seed)
  var own_ribs = List<Text>(), strides = 0
  for at, ribs in @exhales {
    invariant identical(game, played(@breed.start(lexicon, @seed), @exhales[..at]))

    if game.answer is none or ribs.size != game.chest.word.size { continue }
    dealt = baskets.deal(game)
    was_awake = game.is_awake
    if game.exhale(ribs) is not :good(_) { continue }
    if was_awake { strides += 1 }
    for place, rib in ribs {
      if not dealt[place].has(rib) { own_ribs.push(rib) }
    }
  }

  Replay { game, own_ribs, strides }
}
