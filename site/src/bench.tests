import test_tabs { BrowserTab }
import ./player { open_page, type_ribs }

with test_tabs

fn ribs(tab: BrowserTab) -> List<Text> { [1, 2, 3].map(place => tab.value("Rib {place}")) }

test "the ribs on the bench outlast a reload" {
  tab = open_page()
  type_ribs(tab, "tab undo so")
  tab.reload()
  expect ribs(tab) == ["tab", "undo", "so"]
}

test "a hint in another tab doesn't empty the bench in this one" {
  (tab, other) = (open_page(), open_page())
  type_ribs(tab, "two urge sofa")
  other.click("Hint")
  expect ribs(tab)[1..] == ["urge", "sofa"]
}
