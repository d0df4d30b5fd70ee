// Chests whose baskets offer nothing but dead ends, and the way back from them.
import test_tabs { BrowserTab, css }
import ./journal { Journal, Retreat }
import ./test_helpers/browser_saves { save_game, saved, walk_key }
import ./test_helpers/games { cut_to, mammoth_from, no_way_on, replay_of }
import ./test_helpers/lists { list_of_walks }
import ./test_helpers/old_saves { old_walk_at_latex }
import ./test_helpers/player {
  breathe, finish_by_hints, listed, open_game, open_page, open_walk, type_ribs,
}
import ./test_helpers/screen { chest_and_baskets, lengths, marked, message, on_bench, score, word }
import ./test_helpers/walks { january, noon_on }

with test_tabs, Clock = noon_on(january(9))

const take_back = "Take that breath back"

// The walk for the 9th, with the word and the score that each breath gives.
const to_xerox = [
  ("tao roux umbel nori kip", "OXLIP", 100),
  ("okra xylem lanai ibis pas", "AMISS", 88),
  ("aqua myself itself sari six", "AFFIX", 92),
  ("apex facade falcon igloo xenon", "XENON", 92),
  ("xylene eleven notepad obese naked", "ENDED", 91),
  ("earwax native daughter embryo detox", "XEROX", 93),
]

const on_from_ended = [
  "eyelid nuance downfall enigma dimly",
  "debris ecstatic libretto armful yield",
  "sunroof clerical ordinary larvae diaper",
  "festoon laureate yuletide emerald royalty",
  "nirvana external espresso devotion yardage",
]

// Whether the page says that there's no way on, which it never does without offering the way back.
fn is_stuck(tab: BrowserTab) -> Bool {
  is_said = tab.screen().contains("There's no way on")
  expect tab.is_visible(take_back) == is_said
  is_said
}

fn back_at_ended() -> BrowserTab {
  tab = open_page()
  open_walk(tab, 9)
  var before = List<Text>()
  for (ribs, new_word, points) in to_xerox {
    expect not is_stuck(tab)
    before = chest_and_baskets(tab)
    breathe(tab, ribs)
    expect word(tab) == new_word and score(tab) == points
  }

  expect is_stuck(tab)
  tab.click(take_back)
  expect word(tab) == "ENDED" and chest_and_baskets(tab) == before
  tab
}

test "the breath that led to XEROX can be taken back, and the walk then counts for the streak" {
  set_time_limit(120s)
  tab = back_at_ended()
  expect lengths(tab) == "66865"
  expect tab.count(css(".puppet.walking")) == 1 and score(tab) == 91
  expect on_bench(tab) == "earwax,native,daughter,embryo,detox" and not is_stuck(tab)

  breathe(tab, "eyelid nuance downfall enigma dimly")
  expect word(tab) == "DELAY" and score(tab) == 82
  finish_by_hints(tab)
  expect tab.is_visible("She reaches the sea") and listed(tab)[0] == "1"
}

test "the hints lead away from XEROX once it's been taken back, even after a reload" {
  set_time_limit(120s)
  tab = back_at_ended()
  tab.reload()
  tab.click("Hint")
  expect message(tab).starts_with("A puppeteer whispers: “Try ")
  expect on_bench(tab) != "earwax,native,daughter,embryo,detox"
  finish_by_hints(tab)
  expect tab.is_visible("She reaches the sea") and not tab.has_text(css(".logbook"), "XEROX")
}

test "a walk that was saved stuck gets out, and keeps its hint and its cough" {
  set_time_limit(120s)
  tab = open_page()
  tab.store(:local, walk_key(january(9)), old_walk_at_latex)
  open_walk(tab, 9)
  expect tab.is_visible("Out of breath") and score(tab) == 78

  tab.click(take_back)
  expect word(tab) == "XEROX" and is_stuck(tab) and not message(tab).contains("Change a rib")
  tab.click("Hint")
  expect not message(tab).contains("breathe out")

  tab.click(take_back)
  for _ in 0..2 {
    expect word(tab) == "ENDED" and tab.count(css(".puppet.walking")) == 1 and score(tab) == 86
    expect tab.count(css(".damage")) == 0
    tab.reload()
  }

  for ribs in on_from_ended { breathe(tab, ribs) }
  expect tab.is_visible("She reaches the sea") and tab.texts(css("dd"))[..3] == ["10", "1", "1"]
  expect listed(tab)[2] == "Ended at the sea: {score(tab) else -1} of 100"
}

// At LATEX, the baskets' only familiar word is XEROX, which is a dead end. This was found by
// a search.
const short_of_a_rare_word = mammoth_from("vixen", 101_655, [
  "vex isle xenon echo nun", "xylem extra nicely onto nor", "maple annex yardage owner rot",
  "ethic xylitol echidna rowan tug", "crypt lighter allegro novel ghoul",
  "tunnel regatta outcast little latex",
])

test "she can go on by a word that no hint would aim for" {
  set_time_limit(120s)
  tab = open_game(short_of_a_rare_word)
  type_ribs(tab, "linnet appease truthful escapee xerox")
  tab.click("Hint")
  expect is_stuck(tab) and marked(tab) == []
  expect message(tab) == "A puppeteer whispers: “You've found a way that I didn't know.”"
  tab.click("Breathe out")
  expect word(tab) == "TELEX" and not is_stuck(tab)
}

test "a free game has the same way out, and its result keeps the cough and the hint made there" {
  set_time_limit(120s)
  tab = open_game(no_way_on)
  tab.click("Hint")
  breathe(tab, "xylitol echidna ridicule offend xerox")
  expect message(tab).starts_with("She coughs!") and is_stuck(tab) and marked(tab) == [1]

  // The same breath leads back to the same chest, with its hint.
  tab.click(take_back)
  expect word(tab) == "EXALT" and marked(tab) == [] and not is_stuck(tab)
  tab.click("Breathe out")
  expect message(tab)
    == "She breathes out XEROX. Take back her last breath, or try ribs of your own."
  expect is_stuck(tab) and marked(tab) == [1]

  tab.click(take_back)
  finish_by_hints(tab)
  tab.click("Copy the result")
  expect tab.texts(css("dd"))[1] == "1" and tab.copied()?.contains(" 1 cough, ") == true
  expect tab.count(css(".damage")) == 0
}

test "she goes back as far as she has to, and no further" {
  set_time_limit(120s)

  // RELAX is the only familiar word in EXALT's baskets.
  at_exalt = cut_to(no_way_on, 3)
  chest = replay_of(at_exalt).game.chest
  retreats = [Retreat { chest, word: "relax", coughs: 0, hints_so_far: 0 }]
  tab = open_game(Journal { ..no_way_on, retreats })
  tab.click(take_back)
  expect word(tab) == "EXALT" and is_stuck(tab) and not message(tab).contains("Change a rib")

  tab.click(take_back)
  tab.reload()
  expect word(tab) == "MINTY" and on_bench(tab) == "midge,index,novella,twirl,yet"
  expect not is_stuck(tab)
}

test "a tab that's behind takes back no second breath" {
  tab = open_game(no_way_on)
  var newest = no_way_on
  _ = newest.take_back(list_of_walks())
  if each(false, true) { newest.exhales = no_way_on.exhales }
  save_game(tab, newest, is_heard: false)
  tab.click(take_back)
  expect saved(tab) == newest and tab.has_text(css(".toast"), "another tab")
}
