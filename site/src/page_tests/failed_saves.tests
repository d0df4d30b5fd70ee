// What happens when the browser's storage is full.
import test_tabs { BrowserTab, css }
import ../journal { Journal }
import ../test_helpers/games { no_way_on }
import ../test_helpers/player {
  breathe, make_fog_move, open_game, open_page, open_walk, start_at, type_ribs,
}
import ../test_helpers/screen { on_bench, score, word }
import ../test_helpers/walks { january, noon_on }

with test_tabs, Clock = noon_on(january(11))

test "the game goes on when it can't be saved" {
  tab = open_page()
  tab.set_storage_full(true)
  breathe(tab, "tab undo sofa kit")
  expect tab.texts(css("h2 b")) == ["BOAT"]
  breathe(tab, "bat okapi again tug")
  expect tab.texts(css("h2 b")) == ["TING"]
}

test "walks go on when nothing can be saved, and the page says so" {
  tab = open_page()
  tab.set_storage_full(true)
  open_walk(tab, 11)
  breathe(tab, "fly orca gap")
  expect word(tab) == "YAP" and tab.has_text(css(".notice"), "couldn't save your changes")
  type_ribs(tab, "yawl")
  tab.click("Free game")
  breathe(tab, "tab undo sofa kit")
  open_walk(tab, 11)
  expect word(tab) == "YAP" and on_bench(tab) == "yawl,,"

  tab.set_storage_full(false)
  make_fog_move(tab, 1)
  tab.reload()
  open_walk(tab, 11)
  expect score(tab) == 72
}

const messages = css(".notice, .toast")

// How many times the page says that it couldn't save, whichever part of it is saying so.
fn times_told(tab: BrowserTab) -> Int { tab.screen().split_text("save").list().size - 1 }

fn expect_one_message_clear_of_the_bench(tab: BrowserTab) {
  expect times_told(tab) == 1
    and tab.count(messages) == 1
    and tab.has_text(messages, "couldn't save")
  expect not tab.bounding_box(messages).overlaps(tab.bounding_box(css(".desk")))
}

test "four hints that can't be saved get one message, and the breath can be finished" {
  set_time_limit(120s)
  (width, height) = each((360, 640), (844, 390), (1280, 800))
  tab = open_page()
  tab.resize(width, height)
  if each(true, false) { open_walk(tab, 9) }
  first_word = word(tab)
  tab.set_storage_full(true)
  for _ in 0..4 { tab.click("Hint") }
  expect_one_message_clear_of_the_bench(tab)

  tab.click("Hint")
  tab.click("Breathe out")
  expect word(tab) != first_word and tab.is_visible("1 of 4 in a row")
  expect_one_message_clear_of_the_bench(tab)
}

// Everything that's saved.
type Change = sound | rib | hint | take_back | new_game | walk

fn make(tab: BrowserTab, change: Change) {
  match change {
    :sound => tab.click("Sound")
    :rib => tab.type("Rib 1", "x")
    :hint => tab.click("Hint")
    :take_back => if tab.is_visible("Take that breath back") { tab.click("Take that breath back") }
    :new_game => start_at(tab, "cat")
    :walk => open_walk(tab, 10)
  }
}

test "whichever save fails first, the page says so once, and not again after it's dismissed" {
  set_time_limit(120s)
  tab = open_game(no_way_on)
  tab.set_storage_full(true)
  expect times_told(tab) == 0
  for change in [each(Change.all)].list() + Change.all.list() {
    make(tab, change)
    expect times_told(tab) == 1 and tab.count(css(".notice"), showing: "couldn't save") == 1
  }

  tab.click("Dismiss")
  for change in Change.all { make(tab, change) }
  expect times_told(tab) == 0
}

test "with every notice showing at once, none covers the bench" {
  set_time_limit(120s)
  tab = open_game(Journal { ..no_way_on, exhales: [["tqb"]] + no_way_on.exhales })
  tab.visit("/?day=2026-12-31")
  tab.set_storage_full(true)
  tab.click("Hint")
  for (width, height) in [(360, 360), (360, 640), (641, 360), (667, 375), (844, 390), (1280, 800)] {
    tab.resize(width, height)
    expect tab.count(css(".notice")) == 4
    expect not tab.bounding_box(css(".notices")).overlaps(tab.bounding_box(css(".desk")))
  }
}
