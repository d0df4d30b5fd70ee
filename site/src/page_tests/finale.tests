// How a game ends, with its tally, its copied result and its logbook.
import test_tabs { css, role }
import ../test_helpers/player { breathe, breathe_well, cough, open_page, oversleep }

with test_tabs

test "a whole game ends at the sea, with a tally that can be copied" {
  tab = open_page()
  cough(tab)
  tab.click("Breathe out")  // The same ribs again aren't a second cough.
  for _ in 0..2 { tab.click("Hint") }
  breathe(tab, "tab undo sofa kit")

  // After the cough, her chests hold 14, 15, 16, 17, 19, 21, 23, 25, 27, 29 and 30 letters.
  breathe_well(tab, times: 10)
  expect tab.is_focused(role(:heading, "She reaches the sea"))
  expect tab.texts(css("dt")) == ["Breaths", "Coughs", "Hints", "Your own ribs"]
  expect tab.texts(css("dd")) == ["11", "1", "2", "1"]
  expect tab.is_visible("Chest: 30 of 30 letters")

  // Of those 236 letters, SOFA's and KIT's were hinted. The average is 48, less 5 for the cough.
  expect tab.texts(css(".finale .score")) == ["Score: 43 of 100"]

  tab.click("Copy the result")
  chain = tab.texts(css("summary"))[0]
  expect chain.starts_with("TUSK → BOAT → ") and chain.split_text("→").list().size == 12
  expect tab.copied()
    == "🐘 The Breathing Elephant\n{chain}\n"
      + "She reaches the sea: 11 breaths, 1 cough, 2 hints, 1 rib of my own.\n"
      + "Score: 43 of 100"
}

test "she sleeps on if every run is broken" {
  tab = open_page()
  oversleep(tab)
  expect tab.is_visible("She sleeps on") and tab.count(css(".puppet.lying")) == 1
  expect not tab.is_visible("Take that breath back")
}

test "the logbook lists each breath's ribs, and gilds those that weren't in a basket" {
  tab = open_page()
  breathe(tab, "tab undo sofa kit")
  breathe(tab, "bat okapi again tug")
  tab.click("TUSK → BOAT → TING")
  expect tab.texts(css(".logbook li"))
    == ["TUSK tab 50 undo 50 sofa 100 kit 50 BOAT", "BOAT bat 50 okapi 50 again 100 tug 50 TING"]
  expect tab.texts(css(".logbook li .own")) == ["sofa", "again"]
}
