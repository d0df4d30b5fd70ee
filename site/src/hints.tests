import test_tabs { BrowserTab, css }
import ./player { message, open_page, saved, type_ribs }

fn bench(tab: BrowserTab) -> Text {
  [1, 2, 3, 4].map(place => tab.value("Rib {place}")).join(",")
}

// The bench after each of the next hints.
fn hinted(tab: BrowserTab, times: Int) -> List<Text> {
  var benches = List<Text>()
  for _ in 0..times {
    tab.click("Hint")
    benches.push(bench(tab))
  }

  benches
}

test "a hint finishes the player's word, and a second one isn't counted" with test_tabs {
  tab = open_page()
  type_ribs(tab, "tab undo sofa")
  expect hinted(tab, 2) == ["tab,undo,sofa,kit", "tab,undo,sofa,kit"] and saved(tab)?.hints == 1
  tab.click("Breathe out")
  expect message(tab) == "She breathes out BOAT. An ear twitches."
}

test "hints build a word around a single rib, from the left" with test_tabs {
  tab = open_page()
  tab.type("Rib 3", "sand")
  expect hinted(tab, 3) == ["tab,,sand,", "tab,undo,sand,", "tab,undo,sand,key"]
  expect tab.texts(css(".ending")).join("") == "BODY"
}

test "on an empty bench, the hints give the game's own answer" with test_tabs {
  expect hinted(open_page(), 4) == ["tab,,,", "tab,urge,,", "tab,urge,suds,", "tab,urge,suds,kit"]
}

test "a hint changes only the rib that's in the way" with test_tabs {
  (ribs, mended) =
    each(("tar undo suds kid", "tar,undo,suds,key"), ("tab uqqq sand key", "tab,undo,sand,key"))

  tab = open_page()
  type_ribs(tab, ribs)
  expect hinted(tab, 2) == [mended, mended]
}
