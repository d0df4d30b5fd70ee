// Nothing that happens to one game costs another, and nothing erases a hint or a cough.
import json
import random
import test_tabs { BrowserTab, css, wait }
import time { Date }
import ./score as scores { HintedPlace }
import ./test_helpers/browser_saves { all_saved, save_walk, saved_key, showing_key, walk_key }
import ./test_helpers/lists { list_of_walks }
import ./test_helpers/player {
  breathe, listed, make_fog_move, open_page, open_walk, start_at, type_ribs,
}
import ./test_helpers/screen { damage_notices, date_shown, marked, on_bench, score, word }
import ./test_helpers/walks { answered, fog_walk, january, noon_on }
import ./walk { Walk }

with test_tabs, Clock = noon_on(january(11))

test "a damaged walk gets the usual notice, counts for what's left of it, and costs no other" {
  whole = json.encode(fog_walk(8))
  (damaged, notice, standing) = each(
    (whole.replace("orca", "orqa"), "Part of this game couldn't be restored.", "Under way"),
    (whole[..100], "Your saved game couldn't be restored.", "Not begun"),
    (whole.replace("hinted", "hinqed"), "Your saved game couldn't be restored.", "Not begun"),
  )

  tab = open_page()
  breathe(tab, "tab undo sofa kit")
  save_walk(tab, january(10), answered(january(10), list_of_walks()))
  tab.store(:local, walk_key(january(11)), damaged)
  tab.reload()
  expect word(tab) == "BOAT" and damage_notices(tab) == []
  expect listed(tab)[..4] == ["1", "50", standing, "Ended at the sea: 50 of 100"]

  // It's said again each time that the walk is opened.
  for _ in 0..2 {
    open_walk(tab, 11)
    expect word(tab) == "FOG" and damage_notices(tab) == [notice]
    tab.click("Dismiss")
    open_walk(tab, 10)
    expect tab.is_visible("She reaches the sea") and damage_notices(tab) == []
  }

  open_walk(tab, 11)
  make_fog_move(tab, 0)
  expect score(tab) == 65
}

test "in a year of walks, damage to one leaves the others and the free game as they were" {
  set_time_limit(120s)
  (tab, lexicon) = (open_page(), list_of_walks())
  breathe(tab, "tab undo sofa kit")
  for date in january(1).through(Date { year: 2027, month: 12, day: 31 }) {
    save_walk(tab, date, answered(date, lexicon), is_heard: false)
  }

  wait(24h * 354)
  tab.reload()
  expect listed(tab) == ["365", "50"] + List.filled(7, Text("Ended at the sea: 50 of 100"))

  tab.store(:local, "breathing-elephant-walk/2027-12-01", "[")
  tab.reload()
  expect word(tab) == "BOAT" and damage_notices(tab) == [] and listed(tab)[..2] == ["30", "50"]
  for day in ["2027-01-01", "2027-11-30", "2027-12-02"] {
    tab.visit("/?day={day}")
    expect tab.is_visible("She reaches the sea") and score(tab) == 50 and damage_notices(tab) == []
  }
}

test "a score that's been changed in the save is worked out again" {
  tab = open_page()
  tab.store(:local, walk_key(january(11)), json.encode(fog_walk(8)).replace(":55", ":95"))
  expect listed(tab)[..3] == ["1", "55", "Ended at the sea: 55 of 100"]
}

test "damage to the free game, a bench or the choice of game costs no walk" {
  (key, shown) = each(
    (saved_key, "LET"),
    ("breathing-elephant-walk-bench/2027-01-11", "LET"),
    ("breathing-elephant-walk/soon", "LET"),
    (showing_key, "TUSK"),
  )

  tab = open_page()
  save_walk(tab, january(11), fog_walk(2))
  open_walk(tab, 11)
  tab.store(:local, key, `{"walk": "2026-`)
  tab.reload()
  expect word(tab) == shown and damage_notices(tab) == []
  open_walk(tab, 11)
  expect word(tab) == "LET" and score(tab) == 72
}

type Move = breath | cough | hint | new_game | own_word

fn make_at_fog(tab: BrowserTab, move: Move) {
  match move {
    :breath | :cough => tab.click("Breathe out")
    :hint => tab.click("Hint")
    :new_game => {
      tab.click("New game")
      tab.click("Calf, with 3 ribs")
    }
    :own_word => start_at(tab, "cat")
  }
}

table bench_for(move: Move) -> Str {
  :breath => "fly orca gap"
  :cough  => "fly orca gym"
  else    => "fly"
}

test "a move isn't made in a tab that missed a switch of games" {
  (tab, move) = (open_page(), each(Move.all))
  open_walk(tab, 11)
  type_ribs(tab, bench_for(move))
  tab.store(:local, showing_key, `{"walk": "2027-01-09"}`, is_heard: false)
  before = all_saved(tab)
  make_at_fog(tab, move)
  expect all_saved(tab) == before and word(tab) == "TRUNK"
  expect tab.has_text(css(".toast"), "another tab")
}

test "a move isn't made in a tab that missed a move in the walk" {
  (tab, move) = (open_page(), each(Move.breath, Move.cough, Move.hint))
  open_walk(tab, 11)
  type_ribs(tab, bench_for(move))
  save_walk(tab, january(11), fog_walk(2), is_heard: false)
  before = all_saved(tab)
  make_at_fog(tab, move)
  expect all_saved(tab) == before and word(tab) == "LET"
  expect tab.has_text(css(".toast"), "another tab")
}

test "a hint that a tab never heard of still costs the breath that's made there" {
  tab = open_page()
  open_walk(tab, 11)
  hinted = [HintedPlace { word: "fog", place: 0 }]
  save_walk(tab, january(11), Walk { ..fog_walk(0), hinted }, is_heard: false)
  make_fog_move(tab, 0)
  expect word(tab) == "YAP" and score(tab) == 35
}

test "opening a walk doesn't restart one that a tab never heard of" {
  tab = open_page()
  save_walk(tab, january(11), fog_walk(2), is_heard: false)
  open_walk(tab, 11)
  expect word(tab) == "LET"
}

// What a player can see of the game that's showing.
fn seen(tab: BrowserTab) -> Text {
  "{word(tab)} {on_bench(tab)} {marked(tab).map(it => "{it}").join("")} {score(tab) else -1} "
    + tab.texts(css(".progress, .choice, .logbook summary")).join(" ")
}

test "through random play in two tabs, each game comes back just as it was left" {
  set_time_limit(120s)
  var rng = random.new(each(1..=3))
  tabs = [open_page(), open_page()]

  // The free game is day 0.
  var left = Map<Int, Text>(), day = 0
  for _ in 0..60 {
    tab = tabs[rng.below(2)]
    left[day] = seen(tab)
    match rng.below(10) {
      0..=1 => {
        day = [0, 8, 11][rng.below(3)]
        if day != 0 {
          open_walk(tab, day)
        } else if date_shown(tab) is not none {
          tab.click("Free game")
        }

        expect left.get(day) is none or left.get(day) == seen(tab)
      }
      2 => {
        tab.reload()
        expect left.get(day) == seen(tab)
      }
      _ if tab.count(css(".bench")) == 0 => {}
      3..=4 => {
        hinted = marked(tab)
        tab.click(css(".place:nth-child({rng.below(3) + 1}) .choice:first-child"))
        expect marked(tab) == hinted
      }
      5..=7 => for _ in 0..2 { tab.click("Hint") }
      else => tab.click("Breathe out")
    }

    expect seen(tabs[0]) == seen(tabs[1]) and damage_notices(tab) == []
  }
}
