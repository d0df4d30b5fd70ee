import ./english
import ./helpers { words }

fn replayed(exhales: [Str]) -> Replay {
  journal = Journal { breed: :elephant, seed: 0, exhales: exhales.map(ribs => words(ribs)) }
  journal.replay(Frozen.of(english.built_in_list(journal.edition)))
}

test "a journal's breaths and coughs are played again" {
  game = replayed(["top upon sand kid", "top undo sand kid", "tab undo sofa kit"]).game
  expect game.chest.said == ["tusk", "boat"] and game.coughs == 2 and game.run == 1
}

test "moves that the rules refuse are skipped" {
  game = replayed(["", "tab undo", "tab undo sofa kkt", "tab undo sofa kit"]).game
  expect game.chest.said == ["tusk", "boat"] and game.coughs == 0
}

test "only the ribs that weren't in a basket are the player's own" {
  answer = replayed([]).game.answer else panic("There's an answer.")
  expect replayed([answer.ribs.join(" ")]).own_ribs == []
  expect replayed(["tab undo sofa kit"]).own_ribs == ["sofa"]
}

test "a journal with the player's own word begins there, whatever its seed" {
  journal = Journal {
    ..Journal(:calf, each(0, 7, 999_999_999)),
    own_word: "cat",
    exhales: [words("cod also tug")],
  }

  replay = journal.replay(Frozen.of(english.built_in_list(journal.edition)))
  expect replay.game.chest.said == ["cat", "dog"] and replay.is_whole
}

test "no journal makes the replay panic" (journal: Journal) {
  set_time_limit(120s)
  lexicon = Frozen.of(english.built_in_list(journal.edition))
  expect journal.replay(lexicon).game.breaths.size <= journal.exhales.size
}
