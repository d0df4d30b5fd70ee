// The score, as the page shows it.
import test_tabs { css }
import ../test_helpers/old_saves { old_elephant }
import ../test_helpers/player { breathe, open_page, open_saved, type_ribs }
import ../test_helpers/screen { marked, score }

with test_tabs

const at_den = `{"breed":"calf","seed":136,"exhales":[["hub","unto","mix"],["bare","ordeal","xylem"],["embed","license","melon"]]}`

test "a new visitor starts at 0, and a gilded rib lifts the first breath to 64" {
  tab = open_page()
  expect tab.is_visible("Score: 0 of 100")
  breathe(tab, "tab undo sofa kit")
  expect tab.texts(css("h2 b")) == ["BOAT"] and score(tab) == 64
}

test "the same cough twice in a row costs 5, once there are points to lose" {
  tab = open_page()
  for _ in 0..2 {
    breathe(tab, "tab undo slap kid")
    expect score(tab) == 0
  }

  breathe(tab, "tab undo sofa kit")
  expect score(tab) == 59
}

test "a hinted place stays marked through clearing, a reload and retyping" {
  tab = open_page()
  type_ribs(tab, "tab undo sofa")
  expect marked(tab) == []
  tab.click("Hint")
  expect tab.value("Rib 4") == "kit" and marked(tab) == [4]
  tab.type("Rib 4", "")
  tab.reload()
  tab.type("Rib 4", "kit")
  expect marked(tab) == [4]
  expect tab.attribute("Rib 4", "aria-description")
    == "3 letters, starting with K. Hinted, so it scores 0"

  tab.click("Breathe out")
  expect score(tab) == 53 and marked(tab) == []
  tab.click("TUSK → BOAT")
  expect tab.texts(css(".worth")) == ["50", "50", "100", "0"]
}

test "a rib of the player's own is worth nothing in a hinted place" {
  tab = open_page()
  tab.click("Hint")
  expect tab.value("Rib 1") == "tab"
  breathe(tab, "tub urge suds kit")
  expect tab.texts(css("h2 b")) == ["BEST"] and score(tab) == 39
}

test "a hint that puts in no rib costs nothing" {
  tab = open_page()
  type_ribs(tab, "tab undo sofa kit")
  tab.click("Hint")
  expect marked(tab) == []
  tab.click("Breathe out")
  expect score(tab) == 64
}

test "a game that was saved with hints keeps its tally and its result, and has no score" {
  tab = open_saved(old_elephant)
  expect tab.texts(css("dd")) == ["9", "1", "3", "1"] and tab.count(css(".score, .worth")) == 0
  tab.click("Copy the result")
  expect tab.copied()?.ends_with("9 breaths, 1 cough, 3 hints, 1 rib of my own.") == true
}

test "a breath that's taken back no longer counts, but its hinted places stay hinted" {
  tab = open_saved(at_den)
  expect tab.texts(css("h2 b")) == ["DEN"] and score(tab) == 50
  breathe(tab, "dahlia equinox native")
  expect tab.is_visible("Out of breath") and score(tab) == 59
  tab.click("Take that breath back")
  expect score(tab) == 50

  tab.click("Hint")
  expect tab.value("Rib 1") == "depart"
  tab.type("Rib 1", "dahlia")
  for _ in 0..2 {
    expect marked(tab) == [1]
    tab.click("Breathe out")
    expect tab.is_visible("Out of breath") and score(tab) == 50
    tab.click("Take that breath back")
  }
}

test "How to play explains the score" {
  tab = open_page()
  tab.click("How to play")
  for words in ["100 in a gilded rib", "50 in a basket's", "is worth 0", "less 5 for each cough"] {
    expect tab.has_text(css("dialog"), words)
  }
}
