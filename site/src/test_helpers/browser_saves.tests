// Reading and writing what the page keeps in the browser. The page hears a write as another tab's,
// unless `is_heard` is false.
import json
import test_tabs { BrowserTab }
import time { Date }
import ../game { Game }
import ../journal { Journal }
import ../walk { Walk }
import ./games { at_tusk, replay_of }
import ./old_saves { read_journal }

pub const saved_key = "breathing-elephant"
pub const bench_key = "breathing-elephant-bench"
pub const showing_key = "breathing-elephant-showing"
pub const muted_key = "breathing-elephant-muted"

pub fn walk_key(date: Date) -> Text { "breathing-elephant-walk/{date}" }

pub fn save_game(tab: BrowserTab, journal: Journal, is_heard: Bool = true) {
  tab.store(:local, saved_key, json.encode(journal), is_heard: is_heard)
}

pub fn save_walk(tab: BrowserTab, date: Date, walk: Walk, is_heard: Bool = true) {
  tab.store(:local, walk_key(date), json.encode(walk), is_heard: is_heard)
}

// The free game's journal.
pub fn saved(tab: BrowserTab) -> Journal? {
  json.try_decode<Journal>(try tab.stored(:local, saved_key))
}

pub fn saved_game(tab: BrowserTab) -> Game {
  replay_of(tab.stored(:local, saved_key).map(text => read_journal(text)) else at_tusk).game
}

// Every key and its text.
pub fn all_saved(tab: BrowserTab) -> List<(Text, Text?)> {
  tab.stored_keys(:local).map(key => (copy key, tab.stored(:local, key)))
}
