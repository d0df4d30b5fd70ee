// What Hint puts on the bench.
import test_tabs { BrowserTab, css }
import ../test_helpers/browser_saves { saved }
import ../test_helpers/player { open_page, type_ribs }
import ../test_helpers/screen { endings, message, on_bench }

with test_tabs

// The bench after each of the next hints.
fn hinted(tab: BrowserTab, times: Int) -> List<Text> {
  var benches = List<Text>()
  for _ in 0..times {
    tab.click("Hint")
    benches.push(on_bench(tab))
  }

  benches
}

test "each hint puts in one more rib of an answer, and leaves those that are right" {
  tab = open_page()
  type_ribs(tab, "tab upon")
  tab.click("Hint")
  expect message(tab) == "A puppeteer whispers: “Try URGE for rib 2.”" and endings(tab) == "BE--"
  for _ in 0..3 { tab.click("Hint") }
  expect endings(tab) == "BEST" and message(tab).contains("That's all of them.")
}

test "a hint leaves alone ribs that already make a good breath" {
  tab = open_page()
  type_ribs(tab, "tab undo sofa kit")
  tab.click("Hint")
  expect endings(tab) == "BOAT" and message(tab).contains("That's all of them.")
}

test "a hint finishes the player's word, and a second one isn't counted" {
  tab = open_page()
  type_ribs(tab, "tab undo sofa")
  expect hinted(tab, 2) == ["tab,undo,sofa,kit", "tab,undo,sofa,kit"] and saved(tab)?.hints == 1
  tab.click("Breathe out")
  expect message(tab) == "She breathes out BOAT. An ear twitches."
}

test "hints build a word around a single rib, from the left" {
  tab = open_page()
  tab.type("Rib 3", "sand")
  expect hinted(tab, 3) == ["tab,,sand,", "tab,undo,sand,", "tab,undo,sand,key"]
  expect tab.texts(css(".ending")).join("") == "BODY"
}

test "on an empty bench, the hints give the game's own answer" {
  expect hinted(open_page(), 4) == ["tab,,,", "tab,urge,,", "tab,urge,suds,", "tab,urge,suds,kit"]
}

test "a hint changes only the rib that's in the way" {
  (ribs, mended) =
    each(("tar undo suds kid", "tar,undo,suds,key"), ("tab uqqq sand key", "tab,undo,sand,key"))

  tab = open_page()
  type_ribs(tab, ribs)
  expect hinted(tab, 2) == [mended, mended]
}
