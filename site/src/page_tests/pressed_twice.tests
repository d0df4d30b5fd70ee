// A key that's pressed twice acts on whatever the first press gave the focus to.
import test_tabs { BrowserTab, css, role, wait }
import ../journal { Journal }
import ../test_helpers/browser_saves { muted_key, save_game, saved }
import ../test_helpers/games { no_way_on, on_the_brink, out_of_breath }
import ../test_helpers/player { breathe, open_game, open_page, start_at }
import ../test_helpers/screen { word }

with test_tabs

fn press_twice(tab: BrowserTab, target: Str, key: Str) {
  tab.press_in(target, key)
  wait(150ms)
  tab.press(key)
}

// The free game's seed and moves, once these keys have been pressed in it, starting at a button.
fn after_pressing(tab: BrowserTab, journal: Journal, button: Str, keys: [Str]) -> (u32?, Int?) {
  for key in tab.stored_keys(:local) {
    if key != muted_key { tab.store(:local, key, none) }
  }

  save_game(tab, journal)
  tab.reload()
  tab.focus(role(:button, button))
  for key in keys { tab.press(key) }
  (saved(tab)?.seed, saved(tab)?.exhales.size)
}

test "two presses on New game leave the game at DOG" {
  tab = open_page()
  start_at(tab, "cat")
  breathe(tab, "cod also tug")
  press_twice(tab, "New game", each("enter", "space"))
  expect word(tab) == "DOG" and tab.is_visible("This ends the game that you're playing.")
  tab.reload()
  expect word(tab) == "DOG" and tab.texts(css(".logbook summary")) == ["CAT → DOG"]
}

test "two presses on Wake another leave a game that's out of breath" {
  tab = open_game(out_of_breath)
  press_twice(tab, "Wake another", each("enter", "space"))
  expect saved(tab) == out_of_breath and tab.is_visible("This ends the game that you're playing.")
}

test "no button costs more of the game when it's pressed twice than when it's pressed once" {
  set_time_limit(120s)
  (journal, key) = (each(on_the_brink, out_of_breath, no_way_on), each("enter", "space"))
  tab = open_game(journal)
  tab.resize(1400, 800)
  buttons = tab.texts(css("button:not(.choice)")).filter(label => label != "")
  expect buttons.has("New game")
  for button in buttons {
    once = after_pressing(tab, journal, button, [key])
    expect after_pressing(tab, journal, button, [key, key]) == once
  }
}
