// Playing a daily walk, beside the free game and the other walks.
import test_tabs { css, open_blank_tab, wait }
import ../test_helpers/player {
  breathe, make_fog_move, new_game_warning, open_page, open_saved, open_walk, type_ribs,
}
import ../test_helpers/screen { date_shown, marked, on_bench, score, word }
import ../test_helpers/walks { january, noon_on }

with test_tabs, Clock = noon_on(january(11))

test "the walk for the 11th is a calf at FOG, and its score follows each move" {
  tab = open_page()
  expect word(tab) == "TUSK" and date_shown(tab) is none and not tab.is_visible("Free game")
  open_walk(tab, 11)
  expect word(tab) == "FOG" and date_shown(tab) == january(11) and tab.is_visible("Free game")
  for move, points in [65, 72, 58, 65, 61, 56, 53, 55] {
    make_fog_move(tab, move)
    expect score(tab) == points
  }

  expect tab.is_visible("She reaches the sea") and date_shown(tab) == january(11)
}

test "each game keeps its own bench, and a new game replaces only the free one" {
  tab = open_page()
  type_ribs(tab, "tab undo")
  open_walk(tab, 11)
  breathe(tab, "fly orca gap")
  type_ribs(tab, "yawl")
  tab.click("Free game")
  expect word(tab) == "TUSK" and on_bench(tab) == "tab,undo,," and tab.count(css(".flier")) == 0

  open_walk(tab, 11)
  expect new_game_warning(tab) == ["This ends the free game that you were playing."]
  tab.click("New game")
  tab.click("Mammoth, with 5 ribs")
  expect date_shown(tab) is none and on_bench(tab) == ",,,,"

  open_walk(tab, 11)
  expect word(tab) == "YAP" and on_bench(tab) == "yawl,," and score(tab) == 65
}

test "a walk has the second edition, beside a free game that has the first" {
  tab = open_saved(`{"breed":"elephant","seed":0}`)
  open_walk(tab, 11)
  breathe(tab, "fav orca gun")
  expect word(tab) == "VAN"
  tab.click("Free game")
  breathe(tab, "tar undo suet koi")
  expect word(tab) == "TUSK"
}

test "a walk keeps its hints and coughs through switching games and reloading" {
  tab = open_page()
  open_walk(tab, 11)
  for move in 0..6 { make_fog_move(tab, move) }
  tab.click("Hint")
  hinted = marked(tab)
  expect hinted.size == 1
  open_walk(tab, 10)
  expect marked(tab) == [] and score(tab) == 0
  tab.click("Free game")
  tab.reload()
  open_walk(tab, 11)
  expect marked(tab) == hinted and score(tab) == 56
}

test "today is the date on the player's device" {
  (zone, first_word) = each(("Europe/London", "FOG"), ("Pacific/Auckland", "OWL"))
  tab = open_blank_tab()
  tab.set_time_zone(zone)
  tab.visit("/")
  tab.click("Daily walk")
  tab.click(css(".dates button", showing: "Today"))
  expect word(tab) == first_word
}

test "midnight doesn't interrupt a walk, and moves on a list that's left open" {
  tab = open_page()
  open_walk(tab, 11)
  type_ribs(tab, "fly orca")
  wait(12h - 5s)
  tab.click("Daily walk")
  expect tab.texts(css(".dates small"))[0] == "2027-01-11, calf"
  wait(10s)
  expect tab.texts(css(".dates small"))[0] == "2027-01-12, calf"
  tab.click("Close")
  tab.reload()
  expect date_shown(tab) == january(11) and on_bench(tab) == "fly,orca,"
}
