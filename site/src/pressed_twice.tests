// A key that's pressed twice acts on whatever the first press gave the focus to.
import test_tabs { BrowserTab, css, wait }
import ./player { breathe, open_game, open_page, out_of_breath, saved, start_at }
import ./walker { word }

with test_tabs

fn press_twice(tab: BrowserTab, target: Str, key: Str) {
  tab.press_in(target, key)
  wait(150ms)
  tab.press(key)
}

test "two presses on New game leave the game at DOG" {
  tab = open_page()
  start_at(tab, "cat")
  breathe(tab, "cod also tug")
  press_twice(tab, "New game", each("enter", "space"))
  expect word(tab) == "DOG" and tab.is_visible("This ends the game that you're playing.")
  tab.reload()
  expect word(tab) == "DOG" and tab.texts(css(".logbook summary")) == ["CAT → DOG"]
}

test "two presses on Wake another leave a game that's out of breath" {
  tab = open_game(out_of_breath)
  press_twice(tab, "Wake another", each("enter", "space"))
  expect saved(tab) == out_of_breath and tab.is_visible("This ends the game that you're playing.")
}
