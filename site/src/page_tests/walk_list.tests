// What the Daily walk list says of the walks that have been played: the streak, the best and each
// date.
import clock { FakeClock }
import test_tabs { css, wait }
import ../test_helpers/browser_saves { save_walk }
import ../test_helpers/lists { list_of_walks }
import ../test_helpers/player {
  breathe, finish_by_hints, listed, make_fog_move, open_page, open_walk,
}
import ../test_helpers/screen { marked, on_bench, score, word }
import ../test_helpers/walks { answered, fog_walk, january, noon_on, overslept }

with test_tabs, Clock = noon_on(january(11))

test "a new visitor has no streak or best, and seven dates that aren't begun" {
  tab = open_page()
  expect listed(tab) == ["0", "None yet"] + List.filled(7, Text("Not begun"))
  tab.click("Daily walk")
  expect tab.texts(css(".dates b")).join(" ")
    == "Today Sunday Saturday Friday Thursday Wednesday Tuesday"
  expect tab.texts(css(".dates small")) == [
    "2027-01-11, calf", "2027-01-10, mammoth", "2027-01-09, mammoth", "2027-01-08, elephant",
    "2027-01-07, elephant", "2027-01-06, elephant", "2027-01-05, calf",
  ]
}

test "a streak lasts through midnight, and ends at a date whose walk wasn't opened" {
  set_time_limit(120s)
  tab = open_page()
  open_walk(tab, 11)
  expect listed(tab)[..4] == ["0", "None yet", "Under way", "Not begun"]
  for move in 0..8 { make_fog_move(tab, move) }
  expect listed(tab)[..3] == ["1", "55", "Ended at the sea: 55 of 100"]
  tab.click("Free game")
  open_walk(tab, 11)
  expect tab.is_visible("She reaches the sea") and score(tab) == 55

  wait(36h - 1m)
  expect listed(tab)[..4] == ["1", "55", "Not begun", "Ended at the sea: 55 of 100"]
  open_walk(tab, 12)
  expect word(tab) == "OWL"
  wait(2m)
  finish_by_hints(tab)
  expect tab.is_visible("She reaches the sea") and score(tab) == 0
  expect listed(tab)[..4] == ["2", "55", "Not begun", "Ended at the sea: 0 of 100"]

  wait(24h)
  expect listed(tab)[..2] == ["0", "55"]
  open_walk(tab, 13)
  expect word(tab) == "MOON"
  finish_by_hints(tab)
  expect listed(tab)[..4] == ["0", "55", "Not begun", "Ended at the sea: 0 of 100"]
}

test "opening a walk again on a later date leaves it on time" {
  tab = open_page()
  save_walk(tab, january(11), fog_walk(7))
  wait(24h)
  open_walk(tab, 11)
  make_fog_move(tab, 7)
  expect listed(tab)[..2] == ["1", "55"]
}

test "a walk that she sleeps through has ended, but is neither a streak nor a best" {
  tab = open_page()
  save_walk(tab, january(11), overslept(january(11)))
  expect listed(tab)[..3] == ["0", "None yet", "Ended asleep: 0 of 100"]
}

test "a walk at a dead end is still under way, and that breath can be taken back" {
  tab = open_page()
  open_walk(tab, 11)
  for ribs in answered(january(11), list_of_walks()).exhales[..5] { breathe(tab, ribs.join(" ")) }
  tab.click("Hint")
  breathe(tab, "acacia lunchbox league")
  expect tab.is_visible("Out of breath") and listed(tab)[2] == "Under way"
  tab.click("Take that breath back")
  expect on_bench(tab) == "acacia,lunchbox,league" and marked(tab) == [1] and score(tab) == 50
}

test "before the first date there are no walks, and the list says when they start" {
  tab = with Clock = FakeClock { ms: (january(1).start_of_day() - 1m).ms() } { open_page() }
  tab.click("Daily walk")
  expect tab.count(css(".dates li")) == 0 and tab.is_visible("The first walk is on 2027-01-01.")
  wait(2m)
  expect tab.texts(css(".dates small")) == ["2027-01-01, elephant"]
}
