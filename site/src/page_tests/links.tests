// A walk's copied result, and the link that it ends with.
import test_tabs { css, wait }
import ../test_helpers/browser_saves { all_saved, save_walk }
import ../test_helpers/player { breathe, listed, open_page, open_walk, type_ribs }
import ../test_helpers/screen { date_shown, on_bench, word }
import ../test_helpers/walks { fog_walk, january, noon_on, overslept }

with test_tabs, Clock = noon_on(january(11))

test "a walk's result has squares in place of its words, and a link that opens it for a friend" {
  tab = open_page()
  save_walk(tab, january(11), fog_walk(8))
  tab.visit("/?from=a-friend#top")
  open_walk(tab, 11)
  tab.click("Copy the result")
  (told, some(link)) = (tab.copied() else "").cut_last('\n') else panic("It has several lines.")
  expect told == """
    🐘 The Breathing Elephant, 2027-01-11
    She reaches the sea: 55 of 100
    🟨🟦🟦
    🟨🟦🟨
    🟦🟦⬜
    🟨🟦🟨
    🟦🟦🟦
    🟦🟦🟦
    🟦🟨🟦
    """

  (scheme, some(rest)) = link.cut_text("://") else panic("It's a whole address.")
  (host, some(address)) = rest.cut('/') else panic("It has a path.")
  expect scheme.starts_with("http") and host != "" and address == "?day=2027-01-11"
  friend = test_tabs.open_tab("/{address}", browser: "friend")
  expect word(friend) == "FOG" and date_shown(friend) == january(11)
  friend.click("Free game")
  expect word(friend) == "TUSK"
}

test "a walk that she sleeps through has its own headline, and a row for each good breath" {
  (tab, walk) = (open_page(), overslept(january(11)))
  save_walk(tab, january(11), walk)
  open_walk(tab, 11)
  tab.click("Copy the result")
  copied = tab.copied() else ""
  lines = copied.lines()
  expect lines[1] == "She sleeps on: 0 of 100"
  expect lines[2..lines.size - 1].join("") == "🟦🟦🟦".repeat(walk.exhales.size / 2)
}

test "a link opens its walk, however old, and isn't followed again at a reload" {
  tab = open_page()
  type_ribs(tab, "tab undo")
  tab.visit("/?day=2027-01-09")
  expect word(tab) == "TRUNK" and tab.count(css(".mammoth")) == 1
  wait(24h * 400)
  tab.visit("/?day=2027-01-01")
  expect word(tab) == "ROPE" and date_shown(tab) == january(1) and tab.address() == "/"
  tab.click("Free game")
  tab.reload()
  expect word(tab) == "TUSK" and on_bench(tab) == "tab,undo,,"
}

test "a link opens a walk where it was left, and counts as opening it" {
  tab = open_page()
  tab.visit("/?day=2027-01-11")
  expect listed(tab)[2] == "Under way"
  breathe(tab, "fly orca gap")
  tab.visit("/?day=2027-01-11")
  expect word(tab) == "YAP"
}

test "a link that's no good says why, and changes nothing" {
  set_time_limit(120s)
  (day, reason) = each(
    ("2027-01-12", "The walk for 2027-01-12 is still to come."),
    ("2026-12-31", "2026-12-31 is too early. The walks began on 2027-01-01."),
    ("2027-02-30", "The day in that link is not a date."),
    ("soon", "The day in that link is not a date."),
    ("", "The day in that link is not a date."),
  )

  tab = open_page()
  type_ribs(tab, "tab undo")
  if each(true, false) { open_walk(tab, 9) }
  before = (all_saved(tab), word(tab), on_bench(tab))
  tab.visit("/?day={day}")
  expect tab.texts(css(".refusal")) == [reason]
  expect (all_saved(tab), word(tab), on_bench(tab)) == before

  open_walk(tab, 11)
  expect tab.count(css(".refusal")) == 0
}
