// What's in view without scrolling. These tests need layout, so they run in Chromium.
import test_tabs { BoundingBox, BrowserTab, css, open_blank_tab }
import ../breeds { Breed }
import ../journal { Journal }
import ../shape
import ../test_helpers/browser_saves { muted_key, save_game, save_walk, showing_key }
import ../test_helpers/games { cut_to, no_way_on }
import ../test_helpers/lists { list_of, list_of_walks }
import ../test_helpers/old_saves { old_sleepy_calf, read_journal }
import ../test_helpers/player { breathe, breathe_well, cough, open_game, open_page, start_at }
import ../test_helpers/walks { answered, january }
import ../walk { Walk }

with test_tabs

fn is_inside(inner: BoundingBox, outer: BoundingBox) -> Bool {
  inner.x >= outer.x
    and inner.y >= outer.y
    and inner.x + inner.width <= outer.x + outer.width
    and inner.y + inner.height <= outer.y + outer.height
}

// A new game, played by its answers up to its last chest.
fn at_her_deepest(breed: Breed) -> Journal {
  var journal = Journal(breed, 0)
  var game = breed.start(list_of(journal.edition), journal.seed)
  while shape.room_left(game.chest.shape) > 0 {
    ribs = copy game.answer?.ribs else panic("She's out of breath.")
    _ = game.exhale(ribs)
    journal.exhales.push(ribs)
  }

  journal
}

// A touch screen gets larger controls than a mouse does.
fn open_phone() -> BrowserTab {
  tab = open_blank_tab()
  tab.add_touch_screen()
  tab.store(:local, muted_key, "true")
  tab.visit("/")
  tab
}

const bench = ".progress, .need, .bench input, .choice, .ending, .message, .bench footer button"

// Nothing has been scrolled, and she and all of `parts` can be seen.
fn expect_in_view(tab: BrowserTab, width: Int, height: Int, parts: Str) {
  window = BoundingBox { x: 0.0, y: 0.0, width: F64(width), height: F64(height) }
  (scene, desk) = (tab.bounding_box(css(".scene")), tab.bounding_box(css(".desk")))
  expect tab.bounding_box(css("main")).y == 0.0
    and is_inside(tab.bounding_box(css(".progress")), desk)
  expect is_inside(scene, window) and scene.height >= 150.0 and not scene.overlaps(desk)
  expect tab.bounding_boxes(css(parts))
      .filter(part => not (is_inside(part, window) and is_inside(part, desk)))
    == []
  expect not tab.overflows_horizontally(css("html, .marquee, .desk, .progress, .places"))
  expect is_inside(tab.bounding_box(css(".score")), window)
  expect tab.bounding_boxes(css("h1, .tools button, .playbill, .playbill > *"))
      .filter(part => not is_inside(part, window) or part.overlaps(scene) or part.overlaps(desk))
    == []
}

test "on a small phone, each puppet's first and last breaths need no scrolling" {
  set_time_limit(120s)
  (width, height) = each((360, 640), (844, 390))
  tab = if each(true, false) { open_phone() } else { open_page() }
  tab.resize(width, height)
  for breed in Breed.all {
    save_game(tab, Journal(breed, 0))
    expect_in_view(tab, width, height, bench)
    breathe_well(tab)
    expect_in_view(tab, width, height, bench)

    save_game(tab, at_her_deepest(breed))
    cough(tab)
    expect_in_view(tab, width, height, bench)
    breathe_well(tab)
    expect_in_view(tab, width, height, ".finale")
  }
}

test "the widest chest fits a phone, and can be breathed without scrolling" {
  set_time_limit(120s)
  tab = open_page()
  tab.resize(390, 800)
  tab.click("New game")
  tab.click("Mammoth, with 5 ribs")
  breathe_well(tab, times: 9)
  expect not tab.overflows_horizontally(css("html"))
  for place in 1..=5 {
    expect not tab.overflows_horizontally(css(".place:nth-child({place}) .basket"))
  }

  (top, button) = (tab.bounding_box(css("main")), tab.bounding_box("Breathe out"))
  expect button.y + button.height - top.y <= 800.0
}

test "on a small phone, a mammoth's walk at her deepest shows its date and its score too" {
  set_time_limit(120s)
  (width, height) = each((360, 640), (844, 390))
  tab = if each(true, false) { open_phone() } else { open_page() }
  tab.resize(width, height)
  whole = answered(january(9), list_of_walks())
  save_walk(tab, january(9), Walk { ..whole, exhales: whole.exhales[..whole.exhales.size - 1] })
  tab.visit("/?day=2027-01-09")
  for _ in 0..5 { tab.click("Hint") }
  expect tab.is_visible("Chest: 38 of 38 letters") and tab.count(css(".playbill > *")) == 3
  expect_in_view(tab, width, height, bench + ", .bulb")
  tab.click("Breathe out")
  expect_in_view(tab, width, height, ".finale")
}

test "the widest bench stays in view as the window grows, with a notice showing too" {
  set_time_limit(120s)
  deepest = at_her_deepest(:mammoth)
  tab = open_phone()
  save_game(tab, Journal { ..deepest, exhales: [["tqb"]] + deepest.exhales })
  cough(tab)
  (width, least_height) = each((360, 640), (412, 640), (667, 375), (844, 390), (1280, 390))
  for height in least_height..=1030 by 23 {
    tab.resize(width, height)
    expect_in_view(tab, width, height, bench)
    expect is_inside(tab.bounding_box(css(".damage")), tab.bounding_box(css(".scene")))
    expect tab.bounding_boxes(css(".choice")).all(choice => choice.height >= 24.0)
  }
}

test "the bench stays in view when it's too late to wake her" {
  set_time_limit(120s)
  (width, height) = each((360, 640), (844, 390))
  whole = read_journal(old_sleepy_calf)
  tab = open_phone()
  tab.resize(width, height)
  save_game(tab, Journal { ..cut_to(whole, 15), hints: 0 })
  cough(tab)
  expect tab.is_visible("Too late to wake her")
  expect_in_view(tab, width, height, bench)
}

test "the bench and the way back stay in view when there's no way on" {
  set_time_limit(120s)
  (width, height) = each((360, 640), (844, 390))
  tab = open_phone()
  tab.resize(width, height)
  save_game(tab, no_way_on)
  for _ in 0..6 { tab.click("Hint") }
  expect_in_view(tab, width, height, bench)
  expect is_inside(tab.bounding_box("Take that breath back"), tab.bounding_box(css(".scene")))
}

test "on a small phone, all of New game is in view, with its warning and any word's reason" {
  set_time_limit(120s)
  (width, height) = each((360, 640), (844, 390))
  tab = if each(true, false) { open_phone() } else { open_page() }
  tab.resize(width, height)

  // A walk gets the longer of the two warnings.
  tab.type("Rib 1", "tab")
  tab.store(:local, showing_key, `{"walk": "2027-01-09"}`)
  tab.click("New game")
  expect tab.is_visible("This ends the free game that you were playing.")
  expect not tab.is_focused("Your own word")

  window = BoundingBox { x: 0.0, y: 0.0, width: F64(width), height: F64(height) }
  for typed in ["go", "blorp", "fox"] {
    tab.type("Your own word", typed)
    tab.click("Start")
    dialog = tab.bounding_box(css("dialog"))
    parts = tab.bounding_boxes(css("dialog :is(h2, p, button, input, .reason)"))
    expect is_inside(dialog, window) and parts.size == 9 and tab.texts(css(".reason")) != [""]
    expect parts.filter(part => not is_inside(part, dialog)) == []
    expect not tab.overflows_horizontally(css("dialog, .breed"))
  }
}

// The field, Start and the whole reason can be seen, with nothing over them.
fn expect_reason_in_view(tab: BrowserTab, width: Int, height: Int) {
  window = BoundingBox { x: 0.0, y: 0.0, width: F64(width), height: F64(height) }
  (dialog, footer) = (tab.bounding_box(css("dialog")), tab.bounding_box(css("dialog footer")))
  parts = tab.bounding_boxes(css(".own-word :is(input, button, .reason)"))
  expect is_inside(dialog, window) and parts.size == 3 and tab.texts(css(".reason")) != [""]
  expect parts.filter(part => not is_inside(part, dialog) or part.overlaps(footer)) == []
}

test "above a small phone's keyboard, a word that's turned down has its reason in view" {
  set_time_limit(120s)
  tab = open_page()
  start_at(tab, "cat")
  breathe(tab, "cod also tug")
  tab.resize(360, 340)
  tab.click("New game")
  for typed in ["blorp", "fox", "go"] {
    tab.type("Your own word", typed)
    tab.press("enter")
    expect_reason_in_view(tab, 360, 340)
  }
}

test "in any window, a word that's turned down brings its reason into view, each time" {
  set_time_limit(120s)
  tab = if each(true, false) { open_phone() } else { open_page() }
  tab.type("Rib 1", "tab")
  for width in [320, 412, 667, 844] {
    for height in [200, 270, 340, 410] {
      tab.resize(width, height)
      tab.click("New game")
      tab.type("Your own word", "fox")
      tab.press("enter")
      expect_reason_in_view(tab, width, height)

      tab.scroll_by(css("dialog"), 0.0, -1000.0)
      tab.press("enter")
      expect_reason_in_view(tab, width, height)
      tab.press("escape")
    }
  }
}

// The title's box is all that can be measured, so its words have to be inside that.
fn expect_heading_uncovered(tab: BrowserTab) {
  buttons = tab.bounding_boxes(css(".marquee button, .notice button, .desk footer button"))
  expect not tab.overflows_horizontally(css("h1, .marquee"))
  expect tab.bounding_boxes(css("h1, .score, .date"))
      .filter(text => buttons.any(button => button.overlaps(text)))
    == []
}

fn open_free_game_or_walk() -> BrowserTab {
  tab = if each(true, false) { open_phone() } else { open_page() }
  if each(true, false) { tab.visit("/?day=2027-01-09") }
  tab
}

test "on a phone, no button covers the title, the score or the date" {
  set_time_limit(120s)
  tab = open_free_game_or_walk()
  for (width, height) in [(667, 375), (360, 640), (700, 360), (844, 390)] {
    tab.resize(width, height)
    expect_heading_uncovered(tab)
  }
}

test "in any window from 360x360 up, no button covers the title, the score or the date" {
  set_time_limit(120s)
  tab = open_free_game_or_walk()

  // These are on both sides of each size at which the styles change, and between them.
  height = each(360, 521, 900)
  for width in [360, 400, 640, 641, 680, 720, 760, 800, 860, 861, 1000, 1001, 1300, 1301, 1920] {
    tab.resize(width, height)
    expect_heading_uncovered(tab)
  }
}

test "the walking mammoth's tail and all of her puppeteers are inside the picture" {
  set_time_limit(120s)
  tab = open_game(at_her_deepest(:mammoth))
  tab.resize(1280, 800)
  expect tab.count(css(".mammoth.walking")) == 1
  scene = tab.bounding_box(css(".scene"))
  expect tab.bounding_boxes(css(".puppeteer, .tail")).filter(it => not is_inside(it, scene)) == []
}
