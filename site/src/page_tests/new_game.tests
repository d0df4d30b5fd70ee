// New game: when it warns, and what its puppets' buttons start.
import test_tabs { BrowserTab, css, role }
import ../game { Stage }
import ../test_helpers/browser_saves { saved_game }
import ../test_helpers/games { out_of_breath }
import ../test_helpers/old_saves { old_elephant }
import ../test_helpers/player {
  breathe, breathe_well, new_game_warning, open_game, open_page, open_saved, open_walk, oversleep,
  start_at, type_ribs,
}
import ../test_helpers/screen { lengths, word }
import ../test_helpers/walks { january, noon_on }

with test_tabs, Clock = noon_on(january(11))

const ends_this_game = "This ends the game that you're playing."

test "a new game warns that it ends this one, and can be canceled" {
  tab = open_page()
  breathe(tab, "tab undo sofa kit")
  tab.type("Rib 1", "bat")
  tab.click("New game")
  expect tab.is_visible(ends_this_game)
  tab.click("Cancel")
  expect tab.value("Rib 1") == "bat" and tab.is_visible("1 of 4 in a row")
}

test "a new game warns that it ends one whose last breath can still be taken back" {
  tab = open_game(out_of_breath)
  tab.click("New game")
  expect tab.is_visible(ends_this_game)
}

fn open_at(stage: Stage) -> BrowserTab {
  tab = if stage == :out_of_breath { open_game(out_of_breath) } else { open_page() }
  match stage {
    :asleep => breathe_well(tab)
    :walking => breathe_well(tab, times: 4)
    :arrived => breathe_well(tab, times: 9)
    :overslept => oversleep(tab)
    :out_of_breath => {}
  }

  expect saved_game(tab).stage() == stage
  tab
}

test "at every stage, a new game warns just if the player could carry on" {
  set_time_limit(120s)
  tab = open_at(each(Stage.all))
  can_carry_on =
    ["Breathe out", "Take that breath back"].any(it => tab.is_visible(role(:button, it)))
  expect new_game_warning(tab) == if can_carry_on { [ends_this_game] } else { [] }
}

test "before the first breath, a new game warns just if there are ribs on the bench" {
  tab = open_page()
  expect new_game_warning(tab) == []
  tab.type("Rib 3", "so")
  expect new_game_warning(tab) == [ends_this_game]
}

test "a new game doesn't warn about a walk" {
  tab = if each(true, false) { open_saved(old_elephant) } else { open_page() }
  open_walk(tab, 11)
  breathe(tab, "fly orca gap")
  type_ribs(tab, "yawl")
  expect new_game_warning(tab) == []
}

test "a new game starts clean, even in the middle of a breath" {
  tab = open_page()
  breathe(tab, "tab undo sofa kit")
  tab.click("Hint")
  tab.click("New game")
  tab.click("Mammoth, with 5 ribs")
  expect lengths(tab) == "34543"
  expect tab.value("Rib 1") == "" and tab.count(css(".flier, .logbook")) == 0
  expect tab.is_visible("0 of 4 in a row") and tab.is_visible("Chest: 19 of 38 letters")
}

test "the keyboard alone starts each puppet" {
  (tabs, puppet) = each((1, ".calf"), (2, ".elephant"), (3, ".mammoth"))
  (tab, key) = (open_page(), each("enter", "space"))
  start_at(tab, "rose")
  tab.press_in("New game", key)
  for _ in 0..tabs { tab.press("tab") }
  tab.press(key)
  expect tab.count(css(puppet)) == 1 and tab.count(css("dialog")) == 0 and word(tab) != "ROSE"
}
