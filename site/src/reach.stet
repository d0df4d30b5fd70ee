// The good breaths that a player could make from what's on the bench and in the baskets.
import ./baskets
import ./game { Game }
import ./planner { Answer }

// Whether each of these ribs is either already in its place on the bench, or in that place's
// basket.
spec fn is_picked(ribs: [Text], bench: [Text], dealt: [List<Text>]) -> Bool {
  every place, rib in ribs { rib == bench[place] or dealt[place].has(rib) }
}

// Only breaths that spell a familiar word count.
pub spec fn is_in_reach(game: Game, bench: [Text], breath: Answer) -> Bool {
  game.chest.is_good_breath(game.lexicon, breath.ribs, breath.word)
    and game.lexicon.is_familiar(breath.word)
    and is_picked(breath.ribs, bench, baskets.deal(game))
}

pub fn breaths_in_reach(game: Game, bench: [Text]) -> List<Answer> {
  proved require game.answer is not none and bench.size == game.chest.word.size
  claim every breath: Answer { result.has(breath) == is_in_reach(game, bench, breath) }

  var breaths = List<Answer>()
  tries = picks(bench, baskets.deal(game))
  for at, ribs in tries {
    invariant every breath: Answer {
      breaths.has(breath) == (is_in_reach(game, bench, breath) and tries[..at].has(breath.ribs))
    }

    :good(word) = game.chest.judge(game.lexicon, ribs) else continue
    if game.lexicon.familiar(word.size).has(word) { breaths.push(Answer { ribs, word }) }
  }

  breaths
}

// Every way to fill the places, each with the rib that it has or one from its basket.
fn picks(bench: [Text], dealt: [List<Text>]) -> List<List<Text>> {
  proved require bench.size == dealt.size
  claim every ribs: List<Text> {
    result.has(ribs) == (ribs.size == bench.size and is_picked(ribs, bench, dealt))
  }

  var starts: List<List<Text>> = [[]]
  for place, basket in dealt {
    invariant every start in starts { start.size == place and is_picked(start, bench, dealt) }
    invariant every ribs: List<Text> {
      if ribs.size == bench.size and is_picked(ribs, bench, dealt) { starts.has(ribs[..place]) }
    }

    choices = basket + [bench[place]]
    starts = starts.flat_map(start => choices.map(rib => start + [rib]))
  }

  starts
}
