import ./damage
import ./test_helpers/games { followed_by, replay_of }

fn replayed(exhales: [Str]) -> Replay {
  replay_of(followed_by(Journal { breed: :elephant, seed: 0 }, exhales))
}

test "a journal's breaths and coughs are played again" {
  game = replayed(["top upon sand kid", "top undo sand kid", "tab undo sofa kit"]).game
  expect game.chest.said == ["tusk", "boat"] and game.felt_coughs == 2 and game.run == 1
}

test "moves that the rules refuse are skipped" {
  game = replayed(["", "tab undo", "tab undo sofa kkt", "tab undo sofa kit"]).game
  expect game.chest.said == ["tusk", "boat"] and game.felt_coughs == 0
}

test "only the ribs that weren't in a basket are the player's own" {
  answer = replayed([]).game.answer else panic("There's an answer.")
  expect replayed([answer.ribs.join(" ")]).own_ribs == []
  expect replayed(["tab undo sofa kit"]).own_ribs == ["sofa"]
}

test "a journal with the player's own word begins there, whatever its seed" {
  at_cat = Journal { ..Journal(:calf, each(0, 7, 999_999_999)), own_word: "cat" }
  journal = followed_by(at_cat, ["cod also tug"])
  replay = replay_of(journal)
  expect replay.game.chest.said == ["cat", "dog"] and damage.is_whole(journal, replay)
}

test "no journal makes the replay panic" (journal: Journal) {
  set_time_limit(120s)
  expect replay_of(journal).game.breaths.size <= journal.exhales.size
}
