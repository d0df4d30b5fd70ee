// Going back from chests with no way on. They're rare in the real list, so these calves have small
// lists of made-up words, which are full of them.
import random { Rng }
import ./baskets
import ./chest { Chest }
import ./damage
import ./game { Game }
import ./hints { next_hint }
import ./score { HintedPlace }
import ./test_helpers/games { basket_picks }

const letters: List<Text> = ["a", "b", "c"]

fn made_up_list(edit rng: Rng) -> Lexicon {
  var list: List<Text> = ["abc"]
  for first in letters {
    for last in letters {
      for middle in letters + ["oo", "ooo", "oooo", "uuuu", "ooooo", "uuuuu", "oooooo", "uuuuuu"] {
        if rng.below(100) < 50 { list.push("{first}{middle}{last}") }
      }
    }
  }

  Lexicon(list)
}

// Tries every pick from the baskets, by breathing it.
fn offers_a_way_on(game: Game, given_up: [(Chest, Text)]) -> Bool {
  basket_picks(game).any(ribs => {
    var next = copy game
    next.exhale(ribs) is :good(word)
      and next.stage() != :out_of_breath
      and not given_up.has((game.chest, word))
  })
}

fn standing(game: Game) -> (Chest, List<List<Text>>, Int, Bool) {
  (game.chest, baskets.deal(game), game.run, game.is_awake)
}

// Follows the hints, with a cough now and then, and goes back whenever it's allowed. Returns the
// most breaths that were taken back in a row.
fn play_out(seed: Int) -> Int {
  var rng = random.new(seed)
  lexicon = Frozen.of(made_up_list(edit rng))
  var journal = Journal { ..Journal(:calf, u32(seed)), own_word: "abc" }
  if journal.breed.start_at(lexicon, "abc", seed) is none { return 0 }

  var passed = List<Game>(), given_up = List<(Chest, Text)>()
  var hints = List<(List<Text>, HintedPlace)>()
  var coughs = 0, in_a_row = 0, most_in_a_row = 0
  for _ in 0..2000 {
    replay = Replay(journal, lexicon)
    game = replay.game
    expect damage.is_whole(journal, replay)
    expect tally.scorecard(journal, replay)?.coughs == coughs and journal.hints == hints.size
    expect tally.hinted_places(journal, game)
      == hints.filter(((said, _)) => game.chest.said.starts_with(said)).map(it => copy it.1)

    if game.answer is none {
      expect game.stage() != :out_of_breath and take_back(edit journal, lexicon) is none
      return most_in_a_row
    }

    cough = basket_picks(game).first_where(it => game.chest.judge(lexicon, it) is :not_a_word(_))
    if rng.below(4) == 0 and cough is some(ribs) {
      journal.exhales.push(ribs)
      coughs += 1
      continue
    }

    var bench = List.filled(3, Text(""))
    while next_hint(game, words_given_up(journal, game), bench) is some(hint) {
      bench[hint.place] = hint.rib
      hinted = HintedPlace { word: game.chest.word, place: hint.place }
      journal.add_hint(hinted)
      hints.push((game.chest.said, hinted))
    }

    if offers_a_way_on(game, given_up) {
      expect take_back(edit journal, lexicon) is none
      journal.exhales.push(bench)
      passed.push(game)
      in_a_row = 0
      continue
    }

    // There's nothing before the first chest, so its words can be tried again.
    before = passed.pop() else {
      expect take_back(edit journal, lexicon) is none and words_given_up(journal, game) == []
      return most_in_a_row
    }

    expect take_back(edit journal, lexicon) == game.breaths.last()
    expect standing(Replay(journal, lexicon).game) == standing(before)
    given_up.push((before.chest, game.chest.word))
    in_a_row += 1
    most_in_a_row = max(most_in_a_row, in_a_row)
  }

  panic("She's going round in circles.")
}

test "a breath can be taken back just when there's no way on, and no hint or cough is lost" {
  set_time_limit(120s)
  depths = List.filled_by(200, seed => play_out(seed))
  expect depths.count(it => it >= 1) >= 20 and depths.any(it => it >= 3)
}
