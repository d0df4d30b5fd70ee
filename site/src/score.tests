import ./journal { Journal }
import ./tally
import ./test_helpers/games { at_tusk, followed_by, replay_of }

fn score_at_tusk(exhales: [Str], hinted_places: [Int] = []) -> Int? {
  var journal = followed_by(at_tusk, exhales)
  for place in hinted_places { journal.add_hint(HintedPlace { word: "tusk", place }) }
  replay = replay_of(journal)
  tally.scorecard(journal, replay)?.score()
}

test "a game starts at 0, and coughs don't take it lower" {
  expect score_at_tusk([]) == 0 and score_at_tusk(["tab undo slap kid"]) == 0
}

test "the score is the average of the letters, rounded down, less 5 for a cough" {
  expect score_at_tusk(["tab urge suds kit"]) == 50
  expect score_at_tusk(["tab undo sofa kit"]) == 64
  expect score_at_tusk(["tab undo slap kid", "tab undo sofa kit"]) == 59
}

test "a hinted place is worth nothing, whatever is in it and however often it was hinted" {
  expect score_at_tusk(["tab undo sofa kit"], [3]) == 53
  expect score_at_tusk(["tab undo sofa kit"], [3, 3]) == 53
  expect score_at_tusk(["tub urge suds kit"], [0]) == 39
  expect score_at_tusk(["tab undo slap kid", "tab undo sofa kit"], [0, 1, 2, 3]) == 0
}

test "a hint costs nothing at the chests after its own" {
  // BAT, OKAPI and TUG make 550, and AGAIN 500, over 16 letters. TUSK's 14 made 750.
  expect score_at_tusk(["tab undo sofa kit", "bat okapi again tug"], [0]) == 60
}

test "a game that was saved with hints, but not their places, never has a score" {
  var journal = Journal { breed: :elephant, seed: 0, hints: 1 }
  replay = replay_of(journal)
  expect tally.scorecard(journal, replay) is none
  journal.add_hint(HintedPlace { word: "tusk", place: 0 })
  expect tally.scorecard(journal, replay) is none
}

test "the score agrees with a count that's made a letter at a time" (card: Scorecard) {
  var points = 0, letters = 0
  for row in card.rows {
    for mark in row {
      for _ in mark.rib.bytes {
        letters += 1
        if mark.worth == :gilded { points += 100 }
        if mark.worth == :basket { points += 50 }
      }
    }
  }

  var expected = if letters == 0 { 0 } else { points / letters }
  for _ in 0..min(card.coughs, 100) { expected -= 5 }
  expect card.score() == max(expected, 0)
}
