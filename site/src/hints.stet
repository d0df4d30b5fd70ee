// What a puppeteer whispers to a player who asks for a hint. Throughout, `given_up` has the words
// that have been given up at this chest, which a hint keeps away from as it does from dead ends.
import ./chest
import ./game { Game }
import ./planner { Answer }
import ./reach { breaths_in_reach, is_in_reach }
import ./way_on { baskets_have_way_on, is_dead_end_or_given_up, is_way_on, ribs_are_way_on }

pub data Hint { place: Int, rib: Text }

// A hint aims for a way on, unless there's none in reach.
spec fn is_candidate(game: Game, given_up: [Text], bench: [Text], breath: Answer) -> Bool {
  is_in_reach(game, bench, breath)
    and (not is_dead_end_or_given_up(game, given_up, breath) or every other: Answer {
      if is_in_reach(game, bench, other) { is_dead_end_or_given_up(game, given_up, other) }
    })
}

// Whether no candidate keeps more of the bench, and the game's own answer doesn't keep as much.
spec fn is_best(game: Game, given_up: [Text], bench: [Text], breath: Answer) -> Bool {
  is_candidate(game, given_up, bench, breath) and every other: Answer {
    if other != breath and is_candidate(game, given_up, bench, other) {
      kept(bench, other.ribs) <= kept(bench, breath.ribs)
        and (other != game.answer or kept(bench, other.ribs) < kept(bench, breath.ribs))
    }
  }
}

// How many of the bench's ribs these leave in their places.
fn kept(bench: [Text], ribs: [Text]) -> Int {
  require bench.size == ribs.size
  claim 0 <= result <= bench.size and (result == bench.size) == (ribs == bench)

  List.filled_by(ribs.size, place => ribs[place] == bench[place]).count(is_kept => is_kept)
}

// Whether this hint would leave the ribs' last letters spelling `word`.
fn Hint.spells(self, bench: [Text], word: Str) -> Bool {
  claim if 0 <= @place < bench.size {
    result == chest.spells(bench.with_item_at(@place, @rib), word)
  }

  word.size == bench.size and every place, rib in bench {
    word[place] == if place == @place { @rib.bytes.last() } else { rib.bytes.last() }
  }
}

fn Hint.spells_shunned(self, game: Game, bench: [Text]) -> Bool {
  game.lexicon.shunned.any(word => @spells(bench, word))
}

// Whether this is the first of these ribs that isn't on the bench, apart from any that would
// spell a shunned word.
spec fn Hint.is_first_change(self, game: Game, bench: [Text], ribs: [Text]) -> Bool {
  0 <= @place < bench.size
    and @rib == ribs[@place]
    and @rib != bench[@place]
    and every earlier in 0..@place {
      bench[earlier] == ribs[earlier]
        or Hint { place: earlier, rib: ribs[earlier] }.spells_shunned(game, bench)
    }
}

pub fn next_hint(game: Game, given_up: [Text], bench: [Text]) -> Hint? {
  require bench.size == game.chest.word.size

  // Ribs that are ready to be breathed out are left alone, and any others get a hint.
  claim (result is none)
    == (game.answer is none or ribs_are_way_on(game, given_up, bench) or any word: Text {
      is_candidate(game, given_up, bench, Answer { ribs: bench, word })
    })

  // While there's a way on, the player is never left to breathe out a dead end.
  claim if result is none and baskets_have_way_on(game, given_up) {
    ribs_are_way_on(game, given_up, bench)
  }

  // It's the first rib that differs, of a breath that keeps as many of the player's as any could.
  claim if result is some(hint) {
    any breath: Answer {
      is_best(game, given_up, bench, breath) and hint.is_first_change(game, bench, breath.ribs)
    }
  }

  // It never offers a shunned word. Nor does it spell one, unless the list shuns several.
  claim if result is some(hint) {
    not game.lexicon.shunned.has(hint.rib)
      and (not hint.spells_shunned(game, bench) or game.lexicon.shunned.size > 1)
  }

  if game.answer is none or ribs_are_way_on(game, given_up, bench) { return none }
  aim = best_breath(game, given_up, bench)
  prove every place, rib in aim.ribs { rib == bench[place] or game.lexicon.is_familiar(rib) }
  first_change(game, bench, aim)
}

fn first_change(game: Game, bench: [Text], aim: Answer) -> Hint? {
  proved require bench.size == game.chest.word.size
  proved require game.chest.is_good_breath(game.lexicon, aim.ribs, aim.word)
    and not game.lexicon.shunned.has(aim.word)
  claim (result is none) == (aim.ribs == bench)
  claim if result is some(hint) { hint.is_first_change(game, bench, aim.ribs) }
  claim if result is some(hint) {
    not hint.spells_shunned(game, bench) or game.lexicon.shunned.size > 1
  }

  var last_resort: Hint? = none
  for place, rib in aim.ribs {
    invariant (last_resort is none)
      == every earlier in 0..place { bench[earlier] == aim.ribs[earlier] }
    invariant if last_resort is some(hint) { hint.is_first_change(game, bench, aim.ribs) }
    invariant every earlier in 0..place {
      bench[earlier] == aim.ribs[earlier]
        or Hint { place: earlier, rib: aim.ribs[earlier] }.spells_shunned(game, bench)
    }

    if bench[place] == rib { continue }
    hint = Hint { place, rib }
    if not hint.spells_shunned(game, bench) { return hint }
    if last_resort is none { last_resort = hint }
  }

  // A shunned word differs from the aim in some place, and the rib for that place can't spell it.
  proof if last_resort is some(hint) and game.lexicon.shunned is [word] {
    prove hint.spells(bench, word)
    prove every place in 0..bench.size { word[place] == aim.word[place] } by {
      prove if bench[place] != aim.ribs[place] {
        Hint { place, rib: aim.ribs[place] }.spells(bench, word)
      }
    }

    prove word == aim.word
  }

  last_resort
}

fn best_breath(game: Game, given_up: [Text], bench: [Text]) -> Answer {
  proved require game.answer is not none and bench.size == game.chest.word.size
  claim is_best(game, given_up, bench, result)

  // Looking for a dead end is slow, so the breaths are tried from the best down.
  ranked = breaths_in_reach(game, bench)
    .sorted_by(breath => (-kept(bench, breath.ribs), breath != game.answer))
  prove every later, breath in ranked {
    every earlier in 0..later {
      kept(bench, breath.ribs) <= kept(bench, ranked[earlier].ribs)
        and (breath != game.answer
          or ranked[earlier] == breath
          or kept(bench, breath.ribs) < kept(bench, ranked[earlier].ribs))
    }
  }

  prove every breath: Answer { ranked.has(breath) == is_in_reach(game, bench, breath) }
  for at, breath in ranked {
    invariant every tried in ranked[..at] { is_dead_end_or_given_up(game, given_up, tried) }

    if is_way_on(game, given_up, breath) { return breath }
  }

  prove every breath: Answer {
    if is_in_reach(game, bench, breath) { is_dead_end_or_given_up(game, given_up, breath) }
  }

  // The game's own answer is always in the baskets.
  prove if game.answer is some(answer) { ranked.has(answer) }
  ranked[0]
}

// After a hint, the best breath keeps one more rib, and the hint's is among them. So no hint undoes
// another, and there's at most one for each place.
pub proof fn each_hint_gains(
  game: Game,
  given_up: [Text],
  bench: [Text],
  aim: Answer,
  place: Int,
  next: Answer,
) {
  require game.answer is not none and 0 <= place < bench.size == game.chest.word.size
  require is_best(game, given_up, bench, aim) and bench[place] != aim.ribs[place]
  require is_best(game, given_up, bench.with_item_at(place, aim.ribs[place]), next)
  claim next.ribs[place] == aim.ribs[place]
  claim kept(bench.with_item_at(place, aim.ribs[place]), next.ribs) == kept(bench, aim.ribs) + 1

  hinted = bench.with_item_at(place, aim.ribs[place])

  prove is_in_reach(game, hinted, aim)
  prove is_candidate(game, given_up, bench, next)
  kept_after_a_change(bench, aim.ribs, place, aim.ribs[place])
  kept_after_a_change(bench, next.ribs, place, aim.ribs[place])
}

proof fn kept_after_a_change(bench: [Text], ribs: [Text], place: Int, rib: Text) {
  require 0 <= place < bench.size == ribs.size
  claim kept(bench.with_item_at(place, rib), ribs)
    == kept(bench, ribs) - Int(ribs[place] == bench[place]) + Int(ribs[place] == rib)
}
