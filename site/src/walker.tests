// The steps that the tests of the daily walk share.
import json
import test_tabs { BrowserTab, css }
import time { Date }
import ./player { breathe, type_ribs }
import ./test_helpers/walks { fog_moves, january }
import ./walk { Walk }

pub fn walk_key(date: Date) -> Text { "breathing-elephant-walk/{date}" }

pub fn save_walk(tab: BrowserTab, date: Date, walk: Walk, is_heard: Bool = true) {
  tab.store(:local, walk_key(date), json.encode(walk), is_heard: is_heard)
}

pub fn open_walk(tab: BrowserTab, day: Int) {
  tab.click("Daily walk")
  tab.click(css(".dates button", showing: "{january(day)}"))
}

// The date that the page names, which is none in the free game.
pub fn date_shown(tab: BrowserTab) -> Date? {
  [line] = tab.texts(css(".playbill .date")) else return none
  Date.parse(try line.strip_prefix("Walk of "))
}

pub fn word(tab: BrowserTab) -> Text { tab.texts(css(".need b")).join("") }

pub fn on_bench(tab: BrowserTab) -> Text {
  List.filled_by(tab.count(css(".place")), place => tab.value("Rib {place + 1}")).join(",")
}

// Makes one of `fog_moves` in the walk for the 11th.
pub fn make_fog_move(tab: BrowserTab, move: Int) {
  if move != 2 { return breathe(tab, fog_moves[move]) }
  type_ribs(tab, "lamp errata")
  tab.click("Hint")
  expect tab.value("Rib 3") == "tend"
  tab.click("Breathe out")
}

pub fn finish_by_hints(tab: BrowserTab) {
  while tab.count(css(".bench")) == 1 {
    for _ in 0..tab.count(css(".place")) { tab.click("Hint") }
    tab.click("Breathe out")
  }
}

// The streak and the best, and then how each of the last seven dates stands.
pub fn listed(tab: BrowserTab) -> List<Text> {
  tab.click("Daily walk")
  lines = tab.texts(css(".record dd, .standing"))
  tab.click("Close")
  lines
}

// Every key and its text.
pub fn all_saved(tab: BrowserTab) -> List<(Text, Text?)> {
  tab.stored_keys(:local).map(key => (copy key, tab.stored(:local, key)))
}
