// Which list a game is played with, as the page shows it.
import test_tabs { css }
import ../journal { Journal }
import ../test_helpers/browser_saves { saved_game, saved_key }
import ../test_helpers/games { followed_by }
import ../test_helpers/lists { words }
import ../test_helpers/player { breathe, open_game, open_page, open_saved }
import ../test_helpers/screen { endings, lengths, message }

with test_tabs

// This was saved before the list had ROTI, so its first move is a cough.
const coughed_on_roti = `{"breed":"elephant","seed":0,"exhales":[["tar","undo","suet","koi"],["tab","urge","suds","kit"]],"hints":6}`

test "a new visitor can breathe out ROTI, and it's still there after a reload" {
  tab = open_page()
  breathe(tab, "tar undo suet koi")
  expect message(tab) == "She breathes out ROTI. An ear twitches."
  for _ in 0..2 {
    expect tab.texts(css("h2 b")) == ["ROTI"] and tab.is_visible("1 of 4 in a row")
    expect saved_game(tab).felt_coughs == 0
    tab.reload()
  }
}

test "a game that coughed on ROTI opens as it was left, and the next one has the new list" {
  tab = open_saved(coughed_on_roti)
  expect tab.texts(css("h2 b")) == ["BEST"] and tab.is_visible("1 of 4 in a row")
  expect lengths(tab) == "3543"
  expect saved_game(tab).felt_coughs == 1 and tab.count(css(".damage")) == 0

  tab.click("New game")
  tab.click("Elephant, with 4 ribs")
  expect saved_game(tab).lexicon.knows("roti")
}

test "an old game keeps its list through the moves that are made in it now" {
  tab = open_saved(`{"breed":"elephant","seed":0,"exhales":[],"hints":0}`)
  tab.click("Hint")
  breathe(tab, "tar undo suet koi")
  expect message(tab).starts_with("She coughs! ROTI")
  tab.reload()
  expect tab.texts(css("h2 b")) == ["TUSK"] and saved_game(tab).felt_coughs == 1
}

test "a tab takes up the list of the game that another tab has saved" {
  tab = open_page()
  breathe(tab, "tar undo suet koi")
  with_roti = tab.stored(:local, saved_key)
  tab.store(:local, saved_key, coughed_on_roti)
  expect tab.texts(css("h2 b")) == ["BEST"]
  tab.store(:local, saved_key, with_roti)
  expect tab.texts(css("h2 b")) == ["ROTI"]
}

// By the first list, this chest's own answer is CHINK.
const at_teeny = followed_by(Journal(:mammoth, 402), ["mat aide raise coin hey"])

test "in a new game, the hints don't lead to CHINK from an empty bench" {
  tab = open_game(at_teeny)
  for _ in 0..5 { tab.click("Hint") }
  expect not endings(tab).has('-') and endings(tab) != "CHINK"
}

test "in a new game, a hint doesn't spell CHINK on its way to another word" {
  tab = open_game(followed_by(Journal(:mammoth, 160), ["gas riot audio scum sap"]))
  for place, rib in words("tenth okapi moon puck") { tab.type("Rib {place + 2}", rib) }
  expect endings(tab) == "-HINK"
  for _ in 0..5 {
    tab.click("Hint")
    expect endings(tab) != "CHINK"
  }

  tab.click("Breathe out")
  expect tab.is_visible("2 of 4 in a row")
}

test "CHINK is still accepted from a player who spells it" {
  tab = open_game(at_teeny)
  breathe(tab, "talc epoch ennui noun yak")
  expect message(tab).starts_with("She breathes out CHINK.")
}
