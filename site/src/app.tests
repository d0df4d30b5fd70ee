// The page as a whole, with its help, its sound and its tooltips.
import test_tabs { css, open_tab, wait }
import ./test_helpers/player { breathe_well, cough, open_page, type_ribs }
import ./test_helpers/screen { endings }

with test_tabs

test "the help opens over a half-filled chest, and leaves it as it was" {
  tab = open_page()
  type_ribs(tab, "tab undo")
  tab.click("How to play")
  expect tab.is_visible("She breathes in CAT, and breathes out DOG.")
  tab.press("escape")
  expect tab.count(css("dialog")) == 0 and endings(tab) == "BO--"
}

test "each sound plays without an error, and once it's turned off it stays off" {
  set_time_limit(120s)
  tab = open_tab("/")
  cough(tab)
  breathe_well(tab, times: 4)
  expect tab.is_visible("Walking through town") and tab.browser_messages() == []
  expect tab.attribute("Sound", "aria-pressed") == "true"
  tab.click("Sound")
  tab.reload()
  expect tab.attribute("Sound", "aria-pressed") == "false"
}

test "nothing that's done at random makes the page panic" {
  set_time_limit(120s)
  tab = open_page()
  breathe_well(tab, times: each(0, 8))
  tab.run_random_steps(150)
}

test "a button that's only an icon has a tooltip" {
  tab = open_page()
  tab.hover("Sound")
  wait(1s)
  expect tab.texts(css("[role=tooltip]")) == ["Sound"]
}
