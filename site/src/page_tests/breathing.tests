// Filling the chest and breathing out, and what the page says of each mistake.
import test_tabs { css }
import ../test_helpers/browser_saves { saved }
import ../test_helpers/player { breathe, open_page, start_at, type_ribs }
import ../test_helpers/screen { endings, message, word }

with test_tabs

test "the first chest shows each letter, with its length and its basket" {
  tab = open_page()
  expect tab.texts(css(".need b")) == ["T", "U", "S", "K"]
  expect tab.texts(css(".need small")) == ["3 letters", "4 letters", "4 letters", "3 letters"]
  expect tab.texts(css(".place:first-child .choice")) == ["tab", "tee", "tag", "two", "tar"]
  expect endings(tab) == "----"
}

test "a new visitor is told to fill the chest, and then to breathe out" {
  tab = open_page()
  expect word(tab) == "TUSK"
  expect message(tab)
    == "Pick or type a rib for each letter, so that their last letters spell a new word."
  type_ribs(tab, "tab undo sofa kit")
  expect message(tab) == "If the last letters spell a word, breathe it out."
}

test "ribs that are picked from the baskets breathe out a new word" {
  tab = open_page()
  for place, rib in ["tab", "urge", "suds", "kit"] { tab.click("{rib}, for rib {place + 1}") }
  expect endings(tab) == "BEST" and tab.value("Rib 2") == "urge"
  tab.click("Breathe out")
  expect message(tab) == "She breathes out BEST. An ear twitches."
  expect tab.texts(css(".need b")) == ["B", "E", "S", "T"]
  expect endings(tab) == "----" and tab.value("Rib 2") == ""
}

test "picking a rib again puts it back, and picking another replaces it" {
  tab = open_page()
  tab.click("tab, for rib 1")
  tab.click("two, for rib 1")
  expect endings(tab) == "O---" and tab.texts(css("[aria-pressed=true].choice")) == ["two"]
  tab.click("two, for rib 1")
  expect endings(tab) == "----"
}

test "any word in the list can be typed, in capitals or with stray marks" {
  tab = open_page()
  type_ribs(tab, "TAB Undo so-fá")
  expect tab.value("Rib 1") == "tab" and tab.value("Rib 3") == "sof"
  tab.type("Rib 3", "sof ")
  expect tab.value("Rib 3") == "sof"
  breathe(tab, "tab undo sofa kit")
  expect tab.texts(css("h2 b")) == ["BOAT"]
}

test "a mistake is explained as it's typed, but an unfinished rib isn't one" {
  tab = open_page()
  tab.type("Rib 2", "un")
  expect tab.attribute("Rib 2", "aria-invalid") == "false"
  tab.type("Rib 2", "an")
  expect message(tab) == "Rib 2 has to start with U."
  expect tab.attribute("Rib 2", "aria-invalid") == "true"
  tab.type("Rib 2", "under")
  expect message(tab) == "UNDER is too long. Rib 2 needs 4 letters."
  tab.type("Rib 2", "uuuo")
  expect message(tab) == "UUUO isn't in her list of words. Try another rib."
  expect endings(tab) == "----"
}

test "a chest that's half filled is refused, and keeps its ribs" {
  tab = open_page()
  breathe(tab, "tab undo")
  expect message(tab) == "Rib 3 is missing. It needs 4 letters, starting with S."
  breathe(tab, "tab undo so")
  expect message(tab) == "SO is too short. Rib 3 needs 4 letters."
  expect endings(tab) == "BO--"
}

test "letters that aren't a word make her cough, and the ribs stay to be mended" {
  tab = open_page()
  breathe(tab, "tab upon sand kid")
  expect message(tab) == "She coughs! BNDD isn't a word that she knows. Change a rib."
  expect endings(tab) == "BNDD"
}

test "Enter explains an unfinished rib, moves on from a good one, and breathes out after the last" {
  tab = open_page()
  tab.type("Rib 2", "un")
  tab.press("enter")
  expect message(tab) == "UN is too short. Rib 2 needs 4 letters." and tab.is_focused("Rib 2")
  tab.type("Rib 2", "undo")
  tab.press("enter")
  expect tab.is_focused("Rib 1")
  type_ribs(tab, "tab undo sofa kit")
  tab.press("enter")
  expect tab.texts(css("h2 b")) == ["BOAT"] and tab.is_focused("Rib 1")
}

test "a rib from an earlier breath is refused, at no cost to the run" {
  tab = open_page()
  breathe(tab, "tab undo sofa kit")
  breathe(tab, "bat opera again tab")
  expect message(tab) == "TAB was a rib in an earlier breath, and can't be used again."
  expect tab.is_visible("1 of 4 in a row")
}

test "a rib that's given twice in one breath is refused, and is no cough" {
  tab = open_page()
  start_at(tab, "dad")
  breathe(tab, "dim area dim")
  expect message(tab) == "DIM is already a rib in this breath."
  expect word(tab) == "DAD" and saved(tab)?.exhales == [] and tab.count(css(".cough")) == 0
}

test "a word that she has already breathed is refused, at no cost to the run" {
  tab = open_page()
  breathe(tab, "tab urge suds kit")
  breathe(tab, "bib eerie stars tot")
  expect message(tab) == "She has already breathed BEST. It has to be a new word."
  expect tab.is_visible("1 of 4 in a row")
}

test "breathing out twice takes one breath, and costs no cough" {
  tab = open_page()
  type_ribs(tab, "tab undo sofa kit")
  tab.double_click("Breathe out")
  expect tab.texts(css("h2 b")) == ["BOAT"] and tab.is_visible("1 of 4 in a row")
  expect message(tab) == "She breathes out BOAT. An ear twitches."
}
