// What the picture draws.
import test_tabs { css, wait }
import ../anatomy
import ../test_helpers/player { breathe, breathe_well, cough, open_page, type_ribs }
import ../test_helpers/screen { drawn_ribs, message }

with test_tabs

test "the chest is drawn with a bead for each letter, and spells what's typed" {
  tab = open_page()
  expect drawn_ribs(tab) == "T-- U--- S--- K--"
  type_ribs(tab, "tab un wrong kitten")
  expect drawn_ribs(tab) == "TAB UN-- S--- KIT"
  expect tab.count(css(".current .rib.fits")) == 1
  expect tab.texts(css(".current .bead.first")) == ["T", "U", "S", "K"]
  expect tab.texts(css(".current .bead.last")) == ["B", "", "", "T"]
}

test "after a breath, the drawn chest has the new word and the lengths that the bench asks for" {
  tab = open_page()
  breathe(tab, "tab undo sofa kit")
  expect tab.texts(css(".need small")) == ["3 letters", "5 letters", "5 letters", "3 letters"]
  expect drawn_ribs(tab) == "B-- O---- A---- T--"
  expect tab.attribute(css(".hollow"), "d") == anatomy.fold_path([3, 5, 5, 3], 0.0)
}

test "the new word flies out of her trunk, and a cough scatters its letters" {
  tab = open_page()
  breathe(tab, "tab upon sand kid")
  expect tab.texts(css(".splutter")) == ["B", "N", "D", "D"]
  breathe(tab, "tab undo sofa kit")
  expect tab.texts(css(".flier")) == ["B", "O", "A", "T"] and tab.count(css(".splutter")) == 0
  wait(3s)
  expect tab.count(css(".flier")) == 0
}

test "four good breaths in a row light the lanterns, and set her walking" {
  tab = open_page()
  breathe_well(tab, times: 3)
  expect tab.is_visible("3 of 4 in a row") and tab.count(css(".lit")) == 3
  expect tab.count(css(".puppet.lying")) == 1 and tab.count(css(".puppet.walking")) == 0
  breathe_well(tab)
  expect message(tab).ends_with("She's awake, and on her feet!")
  expect tab.is_visible("Walking through town") and tab.count(css(".lit")) == 4
  expect tab.count(css(".puppet.lying")) == 0 and tab.count(css(".puppet.walking")) == 1
}

test "a cough puts the lanterns out, and a reload doesn't light them again" {
  tab = open_page()
  breathe_well(tab, times: 2)
  cough(tab)
  expect message(tab).ends_with("The run starts again.")
  tab.reload()
  expect tab.is_visible("0 of 4 in a row") and tab.count(css(".lit")) == 0
}

test "the gauge counts the letters that the chest holds" {
  tab = open_page()
  expect tab.is_visible("Chest: 14 of 30 letters")
  breathe(tab, "tab undo sofa kit")
  expect tab.is_visible("Chest: 16 of 30 letters")
  expect tab.attribute(css("progress"), "max") == "30"
  expect tab.attribute(css("progress"), "value") == "16"
}

test "the sun rises as she wakes, and each breath after that takes her nearer the sea" {
  tab = open_page()
  stops: List<Text> = [
    "night.town", "twilight.town", "dawn.town", "dawn.town", "sunrise.town.moving",
    "morning.fields.moving", "fields.moving", "woods.moving", "dunes.moving",
  ]
  for stop in stops {
    expect tab.count(css(".scenery.{stop}")) == 1
    breathe_well(tab)
  }

  expect tab.is_visible("At the sea") and tab.count(css(".moving")) == 0
}

test "she stirs as the page says that she does" {
  tab = open_page()
  slumped = tab.attribute(css(".head"), "style")
  breathe_well(tab)
  wait(3s)
  expect message(tab).ends_with("An ear twitches.") and tab.count(css(".stirring .ear")) == 1
  expect tab.attribute(css(".head"), "style") == slumped

  breathe_well(tab)
  wait(3s)
  expect message(tab).ends_with("Her trunk lifts from the ground.")
  expect tab.attribute(css(".head"), "style") != slumped and tab.count(css(".snore")) == 3

  breathe_well(tab)
  wait(3s)
  expect message(tab).ends_with("One eye opens a crack.") and tab.count(css(".snore")) == 0
  expect (tab.attribute(css(".puppet"), "style") else "").contains("--eye: 0.45")
}
