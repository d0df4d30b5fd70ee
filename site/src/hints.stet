// What a puppeteer whispers to a player who's stuck.
import ./baskets
import ./game { Game }
import ./planner { Answer }

pub data Hint { place: Int, rib: Text }

// Whether these ribs are a good breath, which won't leave her out of breath.
spec fn needs_no_help(game: Game, ribs: [Text]) -> Bool {
  any word: Text {
    game.chest.is_good_breath(game.lexicon, ribs, word)
      and not Answer { ribs, word }.is_dead_end(game.lexicon, game.chest)
  }
}

// Whether each of these ribs is either already in its place on the bench, or in that place's
// basket.
spec fn is_picked(ribs: [Text], bench: [Text], dealt: [List<Text>]) -> Bool {
  every place, rib in ribs { rib == bench[place] or dealt[place].has(rib) }
}

spec fn is_in_reach(game: Game, bench: [Text], breath: Answer) -> Bool {
  game.chest.is_good_breath(game.lexicon, breath.ribs, breath.word)
    and game.lexicon.is_familiar(breath.word)
    and is_picked(breath.ribs, bench, baskets.deal(game))
}

// The dead ends are left out, unless every breath in reach is one.
spec fn is_candidate(game: Game, bench: [Text], breath: Answer) -> Bool {
  is_in_reach(game, bench, breath)
    and (not breath.is_dead_end(game.lexicon, game.chest) or every other: Answer {
      if is_in_reach(game, bench, other) { other.is_dead_end(game.lexicon, game.chest) }
    })
}

// Whether no candidate keeps more of the bench, and the game's own answer doesn't keep as much.
spec fn is_best(game: Game, bench: [Text], breath: Answer) -> Bool {
  is_candidate(game, bench, breath) and every other: Answer {
    if other != breath and is_candidate(game, bench, other) {
      kept(bench, other.ribs) <= kept(bench, breath.ribs)
        and (other != game.answer or kept(bench, other.ribs) < kept(bench, breath.ribs))
    }
  }
}

// How many of the bench's ribs these leave in their places.
fn kept(bench: [Text], ribs: [Text]) -> Int {
  require bench.size == ribs.size
  claim 0 <= result <= bench.size and (result == bench.size) == (ribs == bench)

  List.filled_by(ribs.size, place => ribs[place] == bench[place]).count(is_kept => is_kept)
}

spec fn Hint.is_first_change(self, bench: [Text], ribs: [Text]) -> Bool {
  0 <= @place < bench.size
    and @rib == ribs[@place]
    and @rib != bench[@place]
    and every earlier in 0..@place { bench[earlier] == ribs[earlier] }
}

pub fn next_hint(game: Game, bench: [Text]) -> Hint? {
  require bench.size == game.chest.word.size

  // Ribs that are ready to be breathed out are left alone, and any others get a hint.
  claim (result is none)
    == (game.answer is none
      or game.answer?.ribs == bench
      or needs_no_help(game, bench)
      or any word: Text { is_candidate(game, bench, Answer { ribs: bench, word }) })

  // It's the first rib that differs, of a breath that keeps as many of the player's as any could.
  claim if result is some(hint) {
    any breath: Answer {
      is_best(game, bench, breath) and hint.is_first_change(bench, breath.ribs)
    }
  }

  answer = try game.answer
  if game.chest.judge(game.lexicon, bench) is :good(word) {
    if Answer { ribs: bench, word }.lets_her_go_on(game.lexicon, game.chest) { return none }
  }

  for place, rib in answer.ribs {
    if bench[place] != rib { return Hint { place, rib } }
  }

  none
}
