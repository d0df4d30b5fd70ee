// A saved game is played again through the rules, so text that has been damaged or edited can't
// give a game that breaks them.
import ./baskets
import ./chest { Chest }
import ./game { Game }
import ./journal { Journal }
import ./lexicon { Lexicon }

pub data Replay {
  game: Game,
  // The ribs that the player thought of, and didn't find in a basket.
  own_ribs: List<Text>,
  // The good breaths since she woke.
  strides: Int,
  // How many of the journal's exhales it takes to get to the end of her last good breath.
  to_last_breath: Int,
  // How many exhales were neither a good breath nor a cough.
  skipped: Int,
}

// The game before any move. A saved word that can't start it gives way to the seed's.
pub fn first_game(journal: Journal, lexicon: Frozen<Lexicon>) -> Game {
  claim result.answer is not none and result.breaths.is_empty() and result.felt_coughs == 0
  claim if journal.own_word is some(word) and journal.breed.can_start_at(lexicon, word) {
    result.chest == Chest { word, shape: journal.breed.first_shape, said: [word] }
      and result.seed == journal.seed
      and identical(result.lexicon, lexicon)
  } else {
    identical(result, journal.breed.start(lexicon, journal.seed))
  }

  if journal.own_word is some(word)
      and journal.breed.start_at(lexicon, word, journal.seed) is some(game) {
    return game
  }

  journal.breed.start(lexicon, journal.seed)
}

// The game as it stood after the first `count` exhales, whatever came of each.
pub spec fn game_after(journal: Journal, lexicon: Frozen<Lexicon>, count: Int) -> Game {
  played(first_game(journal, lexicon), journal.exhales[..count])
}

spec fn played(start: Game, exhales: [List<Text>]) -> Game {
  ribs = exhales.last() else return start
  after_exhale(played(start, exhales[..exhales.size - 1]), ribs)
}

// This is only for the claims, and `Replay.new` is proved to agree with it.
fn after_exhale(take game: Game, ribs: [Text]) -> Game {
  if game.answer is not none and ribs.size == game.chest.word.size { _ = game.exhale(ribs) }
  game
}

// Whether these ribs are a good breath or a cough, which are the only exhales that the page saves.
pub spec fn fits(game: Game, ribs: [Text]) -> Bool {
  game.answer is not none
    and ribs.size == game.chest.word.size
    and game.chest.judge(game.lexicon, ribs) is :good(_) | :not_a_word(_)
}

// An exhale that the rules refuse is skipped, so that the ones made after it still count.
pub fn Replay.new(journal: Journal, lexicon: Frozen<Lexicon>) -> Replay {
  claim identical(result.game, game_after(journal, lexicon, journal.exhales.size))

  // Her last good breath is just where `to_last_breath` says, which taking it back relies on.
  claim 0 <= result.to_last_breath <= journal.exhales.size
    and (result.to_last_breath == 0) == result.game.breaths.is_empty()
  claim every n in 0..result.to_last_breath {
    game_after(journal, lexicon, n).answer is not none
      and game_after(journal, lexicon, n).breaths.size < result.game.breaths.size
  }

  claim every n in result.to_last_breath..=journal.exhales.size {
    game_after(journal, lexicon, n).breaths == result.game.breaths
      and game_after(journal, lexicon, n).felt_coughs <= result.game.felt_coughs
      and (result.game.answer is not none
        or identical(game_after(journal, lexicon, n), result.game))
  }

  claim if result.to_last_breath > 0 {
    game_after(journal, lexicon, result.to_last_breath - 1).felt_coughs
      == game_after(journal, lexicon, result.to_last_breath).felt_coughs
  }

  // These two are what damage is found by.
  claim result.game.chest.said.first() == first_game(journal, lexicon).chest.word
  claim (result.skipped == 0)
    == every n, ribs in journal.exhales { fits(game_after(journal, lexicon, n), ribs) }

  var game = first_game(journal, lexicon)
  var own_ribs = List<Text>(), strides = 0, to_last_breath = 0
  for at, ribs in journal.exhales {
    invariant identical(game, game_after(journal, lexicon, at))
    invariant game.chest.said.first() == first_game(journal, lexicon).chest.word
    invariant 0 <= to_last_breath <= at and (to_last_breath == 0) == game.breaths.is_empty()
    invariant every n in 0..to_last_breath {
      game_after(journal, lexicon, n).answer is not none
        and game_after(journal, lexicon, n).breaths.size < game.breaths.size
    }

    invariant every n in to_last_breath..=at {
      game_after(journal, lexicon, n).breaths == game.breaths
        and game_after(journal, lexicon, n).felt_coughs <= game.felt_coughs
        and if game.answer is none {
          identical(game_after(journal, lexicon, n), game)
        } else {
          game_after(journal, lexicon, n).answer is not none
        }
    }

    invariant if to_last_breath > 0 {
      game_after(journal, lexicon, to_last_breath - 1).felt_coughs
        == game_after(journal, lexicon, to_last_breath).felt_coughs
    }

    invariant game.breaths.size + game.felt_coughs <= at
    invariant (game.breaths.size + game.felt_coughs == at)
      == every n in 0..at { fits(game_after(journal, lexicon, n), journal.exhales[n]) }

    if game.answer is none or ribs.size != game.chest.word.size { continue }
    dealt = baskets.deal(game)
    was_awake = game.is_awake
    if game.exhale(ribs) is not :good(_) { continue }
    to_last_breath = at + 1
    if was_awake { strides += 1 }
    for place, rib in ribs {
      if not dealt[place].has(rib) { own_ribs.push(rib) }
    }
  }

  skipped = journal.exhales.size - game.breaths.size - game.felt_coughs
  Replay { game, own_ribs, strides, to_last_breath, skipped }
}
