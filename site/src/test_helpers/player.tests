// What a player does on the page.
import test_tabs { BrowserTab, css, open_tab }
import ../baskets
import ../journal { Journal }
import ./browser_saves { muted_key, save_game, saved_game, saved_key }
import ./walks { fog_moves, january }

// The sound is turned off, since a note would move the test to Chromium, which is much slower.
pub fn open_page() -> BrowserTab {
  tab = open_tab("/")
  tab.store(:local, muted_key, "true")
  tab
}

pub fn open_game(journal: Journal) -> BrowserTab {
  tab = open_page()
  save_game(tab, journal)
  tab
}

pub fn open_saved(text: Str) -> BrowserTab {
  tab = open_page()
  tab.store(:local, saved_key, text)
  tab.reload()
  tab
}

pub fn open_walk(tab: BrowserTab, day: Int) {
  tab.click("Daily walk")
  tab.click(css(".dates button", showing: "{january(day)}"))
}

pub fn start_at(tab: BrowserTab, word: Str) {
  tab.click("New game")
  tab.type("Your own word", word)
  tab.click("Start")
}

pub fn type_ribs(tab: BrowserTab, ribs: Str) {
  for place, rib in ribs.words().list() { tab.type("Rib {place + 1}", rib) }
}

pub fn breathe(tab: BrowserTab, ribs: Str) {
  type_ribs(tab, ribs)
  tab.click("Breathe out")
}

// Looks up an answer to each of the next chests, and picks its ribs from the baskets.
pub fn breathe_well(tab: BrowserTab, times: Int = 1) {
  for _ in 0..times {
    answer = saved_game(tab).answer else panic("The game is over.")
    for place, rib in answer.ribs {
      if tab.value("Rib {place + 1}") != rib { tab.click("{rib}, for rib {place + 1}") }
    }

    tab.click("Breathe out")
  }
}

// Picks the first rib of each basket, and then tries others in the last until they spell no word.
pub fn cough(tab: BrowserTab) {
  game = saved_game(tab)
  dealt = baskets.deal(game)
  for last in dealt[dealt.size - 1] {
    ribs = dealt[..dealt.size - 1].map(basket => copy basket[0]) + [last]
    if game.chest.judge(game.lexicon, ribs) is :not_a_word(_) {
      return breathe(tab, ribs.join(" "))
    }
  }

  panic("Every choice spells a word.")
}

// Makes one of `fog_moves` in the walk for the 11th.
pub fn make_fog_move(tab: BrowserTab, move: Int) {
  if move != 2 { return breathe(tab, fog_moves[move]) }
  type_ribs(tab, "lamp errata")
  tab.click("Hint")
  expect tab.value("Rib 3") == "tend"
  tab.click("Breathe out")
}

pub fn finish_by_hints(tab: BrowserTab) {
  while tab.count(css(".bench")) == 1 {
    for _ in 0..tab.count(css(".place")) { tab.click("Hint") }
    tab.click("Breathe out")
  }
}

// The streak and the best, and then how each of the last seven dates stands.
pub fn listed(tab: BrowserTab) -> List<Text> {
  tab.click("Daily walk")
  lines = tab.texts(css(".record dd, .standing"))
  tab.click("Close")
  lines
}

// Plays a calf to her end, with a cough before every breath.
pub fn oversleep(tab: BrowserTab) {
  save_game(tab, Journal { breed: :calf, seed: 0 })
  while tab.count(css(".bench")) == 1 {
    cough(tab)
    breathe_well(tab)
  }
}

// What New game warns of, if anything. It's then canceled.
pub fn new_game_warning(tab: BrowserTab) -> List<Text> {
  tab.click("New game")
  lines = tab.texts(css("dialog p"))
  tab.click("Cancel")
  lines
}
