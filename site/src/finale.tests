import test_tabs { BrowserTab, css, role }
import ./game { Stage }
import ./test_helpers/browser_saves { saved_game, saved_key }
import ./test_helpers/games { out_of_breath }
import ./test_helpers/player { breathe, breathe_well, cough, open_game, open_page }
import ./test_helpers/screen { lengths }

with test_tabs

fn start_calf(tab: BrowserTab, seed: Int) {
  tab.store(:local, saved_key, "\{\"breed\": \"calf\", \"seed\": {seed}}")
}

test "a whole walk ends at the sea, with a tally that can be copied" {
  tab = open_page()
  cough(tab)
  tab.click("Breathe out")  // The same ribs again aren't a second cough.
  for _ in 0..2 { tab.click("Hint") }
  breathe(tab, "tab undo sofa kit")

  // After the cough, her chests hold 14, 15, 16, 17, 19, 21, 23, 25, 27, 29 and 30 letters.
  breathe_well(tab, times: 10)
  expect tab.is_focused(role(:heading, "She reaches the sea"))
  expect tab.texts(css("dt")) == ["Breaths", "Coughs", "Hints", "Your own ribs"]
  expect tab.texts(css("dd")) == ["11", "1", "2", "1"]
  expect tab.is_visible("Chest: 30 of 30 letters")

  // Of those 236 letters, SOFA's and KIT's were hinted. The average is 48, less 5 for the cough.
  expect tab.texts(css(".finale .score")) == ["Score: 43 of 100"]

  tab.click("Copy the result")
  chain = tab.texts(css("summary"))[0]
  expect chain.starts_with("TUSK → BOAT → ") and chain.split_text("→").list().size == 12
  expect tab.copied()
    == "🐘 The Breathing Elephant\n{chain}\n"
      + "She reaches the sea: 11 breaths, 1 cough, 2 hints, 1 rib of my own.\n"
      + "Score: 43 of 100"
}

fn oversleep(tab: BrowserTab) {
  start_calf(tab, 0)
  while tab.count(css(".bench")) == 1 {
    cough(tab)
    breathe_well(tab)
  }
}

test "she sleeps on if every run is broken" {
  tab = open_page()
  oversleep(tab)
  expect tab.is_visible("She sleeps on") and tab.count(css(".puppet.lying")) == 1
  expect not tab.is_visible("Take that breath back")
}

test "the logbook lists each breath's ribs, and gilds those that weren't in a basket" {
  tab = open_page()
  breathe(tab, "tab undo sofa kit")
  breathe(tab, "bat okapi again tug")
  tab.click("TUSK → BOAT → TING")
  expect tab.texts(css(".logbook li"))
    == ["TUSK tab 50 undo 50 sofa 100 kit 50 BOAT", "BOAT bat 50 okapi 50 again 100 tug 50 TING"]
  expect tab.texts(css(".logbook li .own")) == ["sofa", "again"]
}

test "a new game warns that it ends this one, and can be canceled" {
  tab = open_page()
  breathe(tab, "tab undo sofa kit")
  tab.type("Rib 1", "bat")
  tab.click("New game")
  expect tab.is_visible("This ends the game that you're playing.")
  tab.click("Cancel")
  expect tab.value("Rib 1") == "bat" and tab.is_visible("1 of 4 in a row")
}

test "a new game warns that it ends one whose last breath can still be taken back" {
  tab = open_game(out_of_breath)
  tab.click("New game")
  expect tab.is_visible("This ends the game that you're playing.")
}

fn open_at(stage: Stage) -> BrowserTab {
  tab = if stage == :stranded { open_game(out_of_breath) } else { open_page() }
  match stage {
    :asleep => breathe_well(tab)
    :walking => breathe_well(tab, times: 4)
    :arrived => breathe_well(tab, times: 9)
    :overslept => oversleep(tab)
    :stranded => {}
  }

  expect saved_game(tab).stage() == stage
  tab
}

fn warns(tab: BrowserTab) -> Bool {
  tab.click("New game")
  is_warned = tab.is_visible("This ends the game that you're playing.")
  tab.click("Cancel")
  is_warned
}

test "at every stage, a new game warns just if the player could carry on" {
  set_time_limit(120s)
  tab = open_at(each(Stage.all))
  can_carry_on =
    ["Breathe out", "Take that breath back"].any(it => tab.is_visible(role(:button, it)))
  expect warns(tab) == can_carry_on
}

test "before the first breath, a new game warns just if there are ribs on the bench" {
  tab = open_page()
  expect not warns(tab)
  tab.type("Rib 3", "so")
  expect warns(tab)
}

test "a new game starts clean, even in the middle of a breath" {
  tab = open_page()
  breathe(tab, "tab undo sofa kit")
  tab.click("Hint")
  tab.click("New game")
  tab.click("Mammoth, with 5 ribs")
  expect lengths(tab) == "34543"
  expect tab.value("Rib 1") == "" and tab.count(css(".flier, .logbook")) == 0
  expect tab.is_visible("0 of 4 in a row") and tab.is_visible("Chest: 19 of 38 letters")
}

test "a journal that can't be read gives the first game" {
  tab = open_page()
  tab.store(:local, saved_key, `{"breed": "walrus"`)
  tab.reload()
  expect tab.texts(css("h2 b")) == ["TUSK"]
}
