// Starting a game at the player's own word.
import test_tabs { BrowserTab, css, role }
import ../journal { Journal }
import ../test_helpers/browser_saves { all_saved, saved, saved_game }
import ../test_helpers/player {
  breathe, finish_by_hints, open_game, open_page, open_walk, start_at, type_ribs,
}
import ../test_helpers/screen { date_shown, lengths, message, on_bench, score, word }
import ../test_helpers/walks { january, noon_on }

with test_tabs, Clock = noon_on(january(11))

fn chest(tab: BrowserTab) -> Text { "{word(tab)} {lengths(tab)}" }

fn chain(tab: BrowserTab) -> Text { tab.texts(css(".logbook summary")).join("") }

fn reason(tab: BrowserTab) -> Text { tab.texts(css("dialog [role=alert]")).join("") }

test "cat starts a calf, who breathes out the DOG of How to play" {
  tab = open_page()
  start_at(tab, "cat")
  expect tab.count(css("dialog")) == 0 and tab.count(css(".calf.lying")) == 1
  expect chest(tab) == "CAT 343" and score(tab) == 0
  breathe(tab, "cod also tug")
  expect word(tab) == "DOG" and chain(tab) == "CAT → DOG"
}

test "Enter starts ROSE, which comes back as it was left after a reload and in another tab" {
  (tab, earlier) = (open_page(), open_page())
  tab.click("New game")
  tab.type("Your own word", " Rose ")
  tab.press("enter")
  expect tab.count(css("dialog")) == 0 and tab.count(css(".elephant")) == 1
  type_ribs(tab, "rag onto")
  dealt = tab.texts(css(".choice"))
  expect not dealt.is_empty()

  tab.reload()
  for other in [tab, earlier, open_page()] {
    expect chest(other) == "ROSE 3443" and on_bench(other) == "rag,onto,,"
    expect other.texts(css(".choice")) == dealt and other.count(css(".damage")) == 0
  }

  tab.type("Rib 3", "sail")
  tab.type("Rib 4", "end")
  tab.click("Breathe out")
  expect word(tab) == "GOLD" and word(earlier) == "GOLD"
}

test "PIANO starts a mammoth, and begins the copied result" {
  set_time_limit(120s)
  tab = open_page()
  start_at(tab, "PIANO")
  expect chest(tab) == "PIANO 34543" and tab.count(css(".mammoth")) == 1
  breathe(tab, "pew itch apple nose owl")
  expect word(tab) == "WHEEL"
  finish_by_hints(tab)
  tab.click("Copy the result")
  expect tab.copied() is some(text) and text.lines()[1].starts_with("PIANO → WHEEL → ")
}

test "a plural starts a game" {
  tab = open_page()
  start_at(tab, "cats")
  expect chest(tab) == "CATS 3443"
  breathe(tab, "cup area tear sat")
  expect word(tab) == "PART"
}

test "a rare word starts with the newest list, even from a game that has the first" {
  tab = open_game(Journal { breed: :calf, seed: 0, edition: :first })
  start_at(tab, "roti")
  expect chest(tab) == "ROTI 3443" and saved(tab)?.edition == :second
  for _ in 0..4 { tab.click("Hint") }
  tab.click("Breathe out")
  expect tab.is_visible("1 of 4 in a row") and chain(tab).starts_with("ROTI → ")
}

test "she has already breathed her first word" {
  tab = open_page()
  start_at(tab, "dad")
  breathe(tab, "did area dud")
  expect message(tab) == "She has already breathed DAD. It has to be a new word."
  expect chest(tab) == "DAD 343" and saved(tab)?.exhales == []
  breathe(tab, "dim area dip")
  expect word(tab) == "MAP" and saved_game(tab).felt_coughs == 0
}

test "a word that's turned down is told why, and changes no game and no bench" {
  (tab, is_on_a_walk) = (open_page(), each(false, true))
  type_ribs(tab, "tab")
  if is_on_a_walk {
    open_walk(tab, 11)
    type_ribs(tab, "fly")
  }

  before = all_saved(tab)
  tab.click("New game")
  for (typed, expected) in [
    ("", "Your word needs three to five letters."),
    ("go", "Your word needs three to five letters."),
    ("giraffe", "Your word needs three to five letters."),
    ("blorp", "That isn't in her list of words."),
    ("c4t", "That isn't in her list of words."),
    (" Fox ", "She knows that word, but her baskets can't fill its first chest. Try another."),
  ] {
    tab.type("Your own word", typed)
    expect reason(tab) == ""
    tab.click("Start")
    expect reason(tab) == expected and tab.value("Your own word") == typed
    expect all_saved(tab) == before
  }

  tab.click("Cancel")
  for _ in 0..2 {
    expect "{word(tab)} {on_bench(tab)}" == if is_on_a_walk { "FOG fly,," } else { "TUSK tab,,," }
    tab.reload()
  }
}

test "a word that's turned down can be mended" {
  tab = open_page()
  start_at(tab, "c4t")
  tab.type("Your own word", "cat")
  tab.press("enter")
  expect chest(tab) == "CAT 343" and tab.count(css("dialog")) == 0
}

test "a puppet's button ignores the field, and the last game's own word" {
  tab = open_page()
  start_at(tab, "piano")
  tab.click("New game")
  tab.type("Your own word", each("cat", "blorp"))
  tab.click("Mammoth, with 5 ribs")
  expect tab.count(css(".mammoth")) == 1 and tab.count(css("dialog")) == 0
  expect word(tab) != "PIANO" and saved(tab) is some(journal) and journal.own_word is none
}

test "New game opens with an empty field, and doesn't put the cursor there" {
  tab = open_page()
  start_at(tab, "go")
  tab.click("Cancel")
  tab.click("New game")
  expect tab.value("Your own word") == "" and reason(tab) == ""
  expect tab.is_focused(role(:heading, "Who will you wake?"))
}

test "starting at the same word again starts clean" {
  tab = open_page()
  start_at(tab, "cat")
  tab.click("Hint")
  start_at(tab, "cat")
  expect word(tab) == "CAT" and on_bench(tab) == ",," and tab.count(css(".bulb")) == 0
}

test "a word replaces only the free game, after the usual warning" {
  tab = open_page()
  type_ribs(tab, "tab")
  open_walk(tab, 11)
  breathe(tab, "fly orca gap")
  type_ribs(tab, "yawl")
  tab.click("New game")
  expect tab.is_visible("This ends the free game that you were playing.")
  tab.type("Your own word", "cat")
  tab.click("Start")
  expect word(tab) == "CAT" and date_shown(tab) is none
  type_ribs(tab, "cod")

  open_walk(tab, 11)
  expect date_shown(tab) == january(11) and word(tab) == "YAP"
  expect on_bench(tab) == "yawl,," and score(tab) == 65
  tab.click("Free game")
  expect word(tab) == "CAT" and on_bench(tab) == "cod,,"
}
