// What the page says when the browser's storage is full.
import test_tabs { BrowserTab, css }
import ./player { open_page }
import ./walker { noon_on_the_11th, open_walk, word }

with test_tabs, Clock = noon_on_the_11th()

const messages = css(".notice, .toast")

fn expect_one_message_clear_of_the_bench(tab: BrowserTab) {
  expect tab.screen().split_text("couldn't").list().size == 2
  expect tab.count(messages) == 1 and tab.has_text(messages, "couldn't")
  expect not tab.bounding_box(messages).overlaps(tab.bounding_box(css(".desk")))
}

test "four hints that can't be saved get one message, and the breath can be finished" {
  set_time_limit(120s)
  (width, height) = each((360, 640), (844, 390), (1280, 800))
  tab = open_page()
  tab.resize(width, height)
  if each(true, false) { open_walk(tab, 9) }
  first_word = word(tab)
  tab.set_storage_full(true)
  for _ in 0..4 { tab.click("Hint") }
  expect_one_message_clear_of_the_bench(tab)

  tab.click("Hint")
  tab.click("Breathe out")
  expect word(tab) != first_word and tab.is_visible("1 of 4 in a row")
  expect_one_message_clear_of_the_bench(tab)
}
