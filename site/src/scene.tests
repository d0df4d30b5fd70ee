import test_tabs { css, open_tab }
import ./player { breathe, drawn_ribs, type_ribs }

with test_tabs

test "the chest is drawn with a bead for each letter, and spells what's typed" {
  tab = open_tab("/")
  expect drawn_ribs(tab) == "T-- U--- S--- K--"
  type_ribs(tab, "tab un wrong kitten")
  expect drawn_ribs(tab) == "TAB UN-- S--- KIT"
  expect tab.count(css(".ribs .rib.fits")) == 1
}

test "after a breath, the drawn chest has the new word and the lengths that the bench asks for" {
  tab = open_tab("/")
  breathe(tab, "tab undo sofa kit")
  expect tab.texts(css(".need small")) == ["3 letters", "5 letters", "5 letters", "3 letters"]
  expect drawn_ribs(tab) == "B-- O---- A---- T--"
}
