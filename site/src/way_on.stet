// Whether she can go on. A way on is a good breath that isn't a dead end, and whose word hasn't
// been given up at this chest. Throughout, `given_up` has those words.
import ./baskets
import ./game { Game }
import ./journal { Journal }
import ./planner { Answer }
import ./reach { breaths_in_reach }

pub spec fn is_dead_end_or_given_up(game: Game, given_up: [Text], breath: Answer) -> Bool {
  breath.is_dead_end(game.lexicon, game.chest) or given_up.has(breath.word)
}

pub fn is_way_on(game: Game, given_up: [Text], breath: Answer) -> Bool {
  require breath.word.size == game.chest.word.size
  claim result == not is_dead_end_or_given_up(game, given_up, breath)

  breath.avoids_dead_end(game.lexicon, game.chest) and not given_up.has(breath.word)
}

pub fn ribs_are_way_on(game: Game, given_up: [Text], ribs: [Text]) -> Bool {
  require ribs.size == game.chest.word.size
  claim result == any word: Text {
    game.chest.is_good_breath(game.lexicon, ribs, word)
      and not is_dead_end_or_given_up(game, given_up, Answer { ribs, word })
  }

  :good(word) = game.chest.judge(game.lexicon, ribs) else return false
  is_way_on(game, given_up, Answer { ribs, word })
}

// Only their familiar words count, as for a hint.
pub fn baskets_have_way_on(game: Game, given_up: [Text]) -> Bool {
  claim result
    == (game.answer is not none and any breath: Answer {
      game.chest.is_good_breath(game.lexicon, breath.ribs, breath.word)
        and game.lexicon.is_familiar(breath.word)
        and every place, rib in breath.ribs { baskets.deal(game)[place].has(rib) }
        and not is_dead_end_or_given_up(game, given_up, breath)
    })

  // The game's own answer nearly always does, which saves going through the baskets.
  answer = game.answer else return false
  is_way_on(game, given_up, answer)
    or breaths_in_reach(game, answer.ribs).any(breath => is_way_on(game, given_up, breath))
}

// The words that were taken back at this game's chest. There's no way back from the first chest, so
// they don't count there if they'd leave its baskets with no way on.
pub fn words_given_up(journal: Journal, game: Game) -> List<Text> {
  claim every word in result {
    any it in journal.given_up { it.chest == game.chest and it.word == word }
  }

  claim every it in journal.given_up {
    if it.chest == game.chest and not game.breaths.is_empty() { result.has(it.word) }
  }

  claim if game.breaths.is_empty() and baskets_have_way_on(game, []) {
    baskets_have_way_on(game, result)
  }

  words = journal.given_up.filter(it => it.chest == game.chest).map(it => copy it.word)
  if game.breaths.is_empty() and not baskets_have_way_on(game, words) { [] } else { words }
}

// Whether a breath has led to a chest whose baskets have no way on.
pub fn has_no_way_on(journal: Journal, game: Game) -> Bool {
  game.answer is not none
    and not game.breaths.is_empty()
    and not baskets_have_way_on(game, words_given_up(journal, game))
}
