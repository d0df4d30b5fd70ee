// Chests whose baskets offer nothing but dead ends, and the way back from them.
import clock { FakeClock }
import test_tabs { BrowserTab, css }
import ./daily { january }
import ./player { breathe, message, open_page, score }
import ./walk { stuck_walk }
import ./walker { finish_by_hints, listed, on_bench, open_walk, walk_key, word }

with test_tabs, Clock = FakeClock { ms: (january(9).start_of_day() + 12h).ms() }

const take_back = "Take that breath back"

// The walk for the 9th, with the word and the score that each breath gives.
const to_xerox = [
  ("tao roux umbel nori kip", "OXLIP", 100),
  ("okra xylem lanai ibis pas", "AMISS", 88),
  ("aqua myself itself sari six", "AFFIX", 92),
  ("apex facade falcon igloo xenon", "XENON", 92),
  ("xylene eleven notepad obese naked", "ENDED", 91),
  ("earwax native daughter embryo detox", "XEROX", 93),
]

// Whether the page says that there's no way on, which it never does without offering the way back.
fn is_stuck(tab: BrowserTab) -> Bool {
  is_said = tab.screen().contains("There's no way on")
  expect tab.is_visible(take_back) == is_said
  is_said
}

fn chest_and_baskets(tab: BrowserTab) -> List<Text> { tab.texts(css(".need, .choice, .progress")) }

fn back_at_ended() -> BrowserTab {
  tab = open_page()
  open_walk(tab, 9)
  var before = List<Text>()
  for (ribs, new_word, points) in to_xerox {
    expect not is_stuck(tab)
    before = chest_and_baskets(tab)
    breathe(tab, ribs)
    expect word(tab) == new_word and score(tab) == points
  }

  expect is_stuck(tab)
  tab.click(take_back)
  expect word(tab) == "ENDED" and chest_and_baskets(tab) == before
  tab
}

test "the breath that led to XEROX can be taken back, and the walk then counts for the streak" {
  set_time_limit(120s)
  tab = back_at_ended()
  expect tab.texts(css(".need small")).join("").replace(" letters", "") == "66865"
  expect tab.count(css(".puppet.walking")) == 1 and score(tab) == 91
  expect on_bench(tab) == "earwax,native,daughter,embryo,detox" and not is_stuck(tab)

  breathe(tab, "eyelid nuance downfall enigma dimly")
  expect word(tab) == "DELAY" and score(tab) == 82
  finish_by_hints(tab)
  expect tab.is_visible("She reaches the sea") and listed(tab)[0] == "1"
}

test "the hints lead away from XEROX once it's been taken back, even after a reload" {
  set_time_limit(120s)
  tab = back_at_ended()
  tab.reload()
  tab.click("Hint")
  expect message(tab).starts_with("A puppeteer whispers: “Try ")
  expect on_bench(tab) != "earwax,native,daughter,embryo,detox"
  finish_by_hints(tab)
  expect tab.is_visible("She reaches the sea") and not tab.has_text(css(".logbook"), "XEROX")
}

test "a walk that was saved stuck gets out, and keeps its hint and its cough" {
  set_time_limit(120s)
  tab = open_page()
  tab.store(:local, walk_key(january(9)), stuck_walk)
  open_walk(tab, 9)
  expect tab.is_visible("Out of breath") and score(tab) == 78

  tab.click(take_back)
  expect word(tab) == "XEROX" and is_stuck(tab) and not message(tab).contains("Change a rib")
  tab.click("Hint")
  expect not message(tab).contains("breathe out")

  tab.click(take_back)
  for _ in 0..2 {
    expect word(tab) == "ENDED" and tab.count(css(".puppet.walking")) == 1 and score(tab) == 86
    expect tab.count(css(".damage")) == 0
    tab.reload()
  }
}
