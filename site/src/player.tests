// The steps that the page tests share.
import json
import test_tabs { BrowserTab, css, open_tab }
import ./baskets
import ./game { Game }
import ./journal { Journal }
import ./test_helpers/games { at_tusk, replay_of }
import ./test_helpers/old_saves { read_journal }

pub const saved_key = "breathing-elephant"

// The sound is turned off, since a note would move the test to Chromium, which is much slower.
pub fn open_page() -> BrowserTab {
  tab = open_tab("/")
  tab.store(:local, "breathing-elephant-muted", "true")
  tab
}

pub fn open_game(journal: Journal) -> BrowserTab {
  tab = open_page()
  tab.store(:local, saved_key, json.encode(journal))
  tab
}

pub fn open_saved(text: Str) -> BrowserTab {
  tab = open_page()
  tab.store(:local, saved_key, text)
  tab.reload()
  tab
}

pub fn saved(tab: BrowserTab) -> Journal? {
  json.try_decode<Journal>(try tab.stored(:local, saved_key))
}

pub fn message(tab: BrowserTab) -> Text { tab.texts(css("[role=status].message")).join("") }

// It's none unless the page shows just one score.
pub fn score(tab: BrowserTab) -> Int? {
  [line] = tab.texts(css(".score")) else return none
  (try (try line.strip_prefix("Score: ")).strip_suffix(" of 100")).to_int()
}

// The places that the bench marks as hinted, counting from 1.
pub fn marked(tab: BrowserTab) -> List<Int> {
  [1, 2, 3, 4, 5].filter(place => tab.count(css(".place:nth-child({place}) .bulb")) == 1)
}

// The last letters that the bench shows, with a dash for each that's missing.
pub fn endings(tab: BrowserTab) -> Text {
  tab.texts(css(".ending")).map(letter => if letter == "" { "-" } else { letter }).join("")
}

pub fn start_at(tab: BrowserTab, word: Str) {
  tab.click("New game")
  tab.type("Your own word", word)
  tab.click("Start")
}

pub fn type_ribs(tab: BrowserTab, ribs: Str) {
  for place, rib in ribs.words().list() { tab.type("Rib {place + 1}", rib) }
}

pub fn breathe(tab: BrowserTab, ribs: Str) {
  type_ribs(tab, ribs)
  tab.click("Breathe out")
}

// The ribs as the picture spells them, with a dash for each bead that's blank.
pub fn drawn_ribs(tab: BrowserTab) -> Text {
  ribs = List.filled_by(tab.count(css(".current .rib")), place => {
    letters = tab.texts(css(".current .rib:nth-of-type({place + 1}) .bead"))
    letters.map(letter => if letter == "" { "-" } else { letter }).join("")
  })

  ribs.join(" ")
}

pub fn saved_game(tab: BrowserTab) -> Game {
  replay_of(tab.stored(:local, saved_key).map(text => read_journal(text)) else at_tusk).game
}

// Looks up an answer to each of the next chests, and picks its ribs from the baskets.
pub fn breathe_well(tab: BrowserTab, times: Int = 1) {
  for _ in 0..times {
    answer = saved_game(tab).answer else panic("The game is over.")
    for place, rib in answer.ribs {
      if tab.value("Rib {place + 1}") != rib { tab.click("{rib}, for rib {place + 1}") }
    }

    tab.click("Breathe out")
  }
}

// Picks the first rib of each basket, and then tries others in the last until they spell no word.
pub fn cough(tab: BrowserTab) {
  game = saved_game(tab)
  dealt = baskets.deal(game)
  for last in dealt[dealt.size - 1] {
    ribs = dealt[..dealt.size - 1].map(basket => copy basket[0]) + [last]
    if game.chest.judge(game.lexicon, ribs) is :not_a_word(_) {
      return breathe(tab, ribs.join(" "))
    }
  }

  panic("Every choice spells a word.")
}
