// The page opens the games that earlier pages saved.
import test_tabs { css }
import ../test_helpers/browser_saves { saved_key }
import ../test_helpers/old_saves { old_calf, old_elephant, old_mammoth, old_sleepy_calf }
import ../test_helpers/player { open_page }

with test_tabs

// The rules' tests of these run as native code, and this runs the JavaScript that players get.
test "the page opens each saved game at its end" {
  (saved, headline, tally) = each(
    (old_calf, "She reaches the sea", "9 1 3 2"),
    (old_sleepy_calf, "She sleeps on", "13 5 3 1"),
    (old_elephant, "She reaches the sea", "9 1 3 1"),
    (old_mammoth, "She reaches the sea", "12 2 3 3"),
  )

  tab = open_page()
  tab.store(:local, saved_key, saved)
  tab.reload()
  expect tab.texts(css(".finale h2")) == [headline] and tab.texts(css("dd")).join(" ") == tally
  expect tab.count(css(".damage")) == 0
}
