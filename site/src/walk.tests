import ./test_helpers/lists { list_of_walks }
import ./test_helpers/old_saves { old_fog_walk, old_walk_at_latex, old_walk_taken_back, read_walk }
import ./test_helpers/walks { answered, fog_walk, january }
import ./way_back

test "a walk is under way from when it's opened, and then has its score" {
  date = january(11)
  expect Walk(date, date).noted_standing(date) == :under_way
  expect fog_walk(7).noted_standing(date) == :under_way
  expect fog_walk(8).noted_standing(date) == :arrived(55)
}

test "a saved walk still has its seal, and its moves still give what its note says" {
  walk = read_walk(old_fog_walk)
  expect walk.noted_standing(january(11)) == :arrived(55)
  expect walk.replayed_standing(january(11), list_of_walks()) == :arrived(55)
}

test "the note isn't trusted once it or the moves are damaged, or on another date" {
  (from, to) = each(("orca", "orqa"), (": 55", ": 95"), (`"let"`, `"lot"`))
  expect read_walk(old_fog_walk.replace(from, to)).noted_standing(january(11)) is none
  expect read_walk(old_fog_walk).noted_standing(january(12)) is none
}

test "what's kept of a breath that was taken back is saved with the walk, and sealed" {
  (date, at_latex) = (january(9), read_walk(old_walk_at_latex))
  expect at_latex.noted_standing(date) == :under_way
  var journal = at_latex.journal(date)
  for _ in 0..2 {
    expect way_back.take_back(edit journal, list_of_walks()) is not none
  }

  text = json.encode(at_latex.with_moves(date, journal, list_of_walks()))
  expect read_walk(text).journal(date) == journal
    and read_walk(text).noted_standing(date) == :under_way
  expect read_walk(text.replace(`"coughs":1`, `"coughs":0`)).noted_standing(date) is none
}

test "a saved walk that has a word given up still has its seal" {
  walk = read_walk(old_walk_taken_back)
  expect walk.seal == 3_920_666_062 and walk.noted_standing(january(9)) == :under_way
}

test "every walk of the first year reaches the sea by its answers" {
  set_time_limit(120s)
  (lexicon, month) = (list_of_walks(), each(1..=12))
  for date in january(1).through(Date { year: 2027, month: 12, day: 31 }) {
    if date.month == month { expect answered(date, lexicon).standing == :arrived(50) }
  }
}
