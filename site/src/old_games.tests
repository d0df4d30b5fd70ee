// A saved game is only its seed and its moves, and a move that no longer fits is skipped. So if a
// test here fails, the change would set back games that people have saved.
import codec
import sha256 { sha256 }
import ./baskets
import ./breeds { Breed }
import ./english { Edition }
import ./replay { Replay }
import ./test_helpers/games { replay_of }
import ./test_helpers/lists { list_of }
import ./test_helpers/old_saves {
  old_calf, old_elephant, old_mammoth, old_sleepy_calf, read_journal,
}

fn replayed(saved: Str) -> Replay {
  journal = read_journal(saved)
  replay = replay_of(journal)
  expect replay.game.breaths.size + replay.game.felt_coughs == journal.exhales.size
  replay
}

fn chests(replay: Replay) -> Text {
  replay.game.breaths.map(breath => breath.shape.map(length => "{length}").join("")).join(" ")
}

test "a saved calf, who coughed just before she'd have woken, still reaches the sea" {
  replay = replayed(old_calf)
  expect replay.game.chest.said.join(" ") == "rib mar tab gas him car res lag try elm"
  expect chests(replay) == "343 453 464 565 575 576 676 786 787"
  expect replay.game.stage() == :arrived and replay.game.felt_coughs == 1 and replay.strides == 2
  expect replay.own_ribs == ["bays", "ridges"]
}

test "a saved calf, whose every run was broken, still sleeps on" {
  replay = replayed(old_sleepy_calf)
  expect replay.game.chest.said.join(" ")
    == "mud too wee tin not ens mar cap bat hem don sew gel rag"
  expect chests(replay) == "343 353 354 454 464 465 565 575 675 676 686 786 787"
  expect replay.game.stage() == :overslept and replay.game.felt_coughs == 5 and replay.strides == 0
  expect replay.own_ribs == ["tubs"]
}

test "a saved elephant, who coughed on the road, still reaches the sea" {
  replay = replayed(old_elephant)
  expect replay.game.chest.said.join(" ") == "tusk best neep sack kiss gold sore bead sect last"
  expect chests(replay) == "3443 3553 4554 4655 4675 5775 6776 7876 7887"
  expect replay.game.stage() == :arrived and replay.game.felt_coughs == 1 and replay.strides == 5
  expect replay.own_ribs == ["kinds"]
}

test "a saved mammoth, who coughed asleep and awake, still reaches the sea" {
  replay = replayed(old_mammoth)
  expect replay.game.chest.said.join(" ")
    == "plain plead tangy soles aster rants poker alder glens angle strap smart grass"
  expect chests(replay) == "34543 35544 45544 45644 46644 46754 46864 66864 77864 77875 77877 78887"
  expect replay.game.stage() == :arrived and replay.game.felt_coughs == 2 and replay.strides == 7
  expect replay.own_ribs == ["yams", "rams", "rims"]
}

fn fingerprint(text: Str) -> Text { codec.hex(sha256(text)[..8]) }

// Every chest and basket of a game from each first word, played by the hints.
fn deals(edition: Edition, breed: Breed) -> Text {
  lexicon = list_of(edition)
  var seen = ""
  for seed in 0..20 {
    var game = breed.start(lexicon, seed)
    while (copy game.answer) is some(answer) {
      seen.add("{game.chest.word}: {baskets.deal(game).map(it => it.join(" ")).join(", ")}\n")
      _ = game.exhale(answer.ribs)
    }
  }

  seen
}

table deals_fingerprint(edition: Edition, breed: Breed) -> Str {
  :first  | :calf     => "7b27861e6485bb04"
  :first  | :elephant => "49e7c1f2572d2da1"
  :first  | :mammoth  => "545fdf7311e38acd"
  :second | :calf     => "574487af57618c61"
  :second | :elephant => "dd00be61d8f6841d"
  :second | :mammoth  => "b950ba7674247c3b"
}

test "each seed is dealt the chests and baskets that it always was" {
  set_time_limit(120s)
  (edition, breed) = (each(Edition.all), each(Breed.all))
  expect fingerprint(deals(edition, breed)) == deals_fingerprint(edition, breed)
}
