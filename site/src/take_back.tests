// Few words leave her out of breath, so these calves were found by a search. Each has a chest that
// can spell AXE, and the next would need a rib of eight letters that starts with X.
import test_tabs { css }
import ./test_helpers/browser_saves { save_game, saved }
import ./test_helpers/games { calf, followed_by, on_the_brink, out_of_breath }
import ./test_helpers/player { breathe, breathe_well, open_game }
import ./test_helpers/screen { chest_and_baskets, on_bench }

with test_tabs

// Her next good breath wakes her, on her second run.
const on_a_second_run = calf(2, [
  "nor ammo pub", "reel outdo bow", "lung overdo wand", "genie outfit drake", "glass oracle debit",
  "short embargo trump", "trust oversee pebble",
])

const one_into_a_third_run = calf(1, [
  "ego anew run", "owe whisk none", "ease keeper ewer", "elect recipe river", "eager retina refit",
  "roach avocado tarot", "hefty onshore theirs", "yeoman equator superb", "yogurt echidna sequin",
])

const awake_after_a_cough = calf(3, [
  "her aria yew", "rap alpha wart", "plus alkali trip", "swoon indigo plant",
  "nether oddness total", "nuclei orbital total",
])

test "taking a breath back restores the chest, the baskets, the run and the coughs" {
  (journal, ribs, before, stranded, coughs) = each(
    (on_the_brink, "dahlia equinox native", "3 of 4 in a row", "Awake", "0"),
    (on_a_second_run, "trauma equinox empire", "3 of 4 in a row", "Awake", "1"),
    (one_into_a_third_run, "trauma appendix native", "1 of 4 in a row", "2 of 4 in a row", "2"),
    (awake_after_a_cough, "iguana lunchbox league", "Crossing the fields", "Awake", "1"),
  )

  tab = open_game(journal)
  dealt = chest_and_baskets(tab)
  expect dealt.size > 7 and tab.texts(css(".run")) == [before]
  breathe(tab, ribs)
  expect tab.is_visible("Out of breath") and tab.texts(css(".run")) == [stranded]
  expect tab.texts(css("dd"))[1] == coughs

  tab.click("Take that breath back")
  expect chest_and_baskets(tab) == dealt and tab.texts(css(".run")) == [before]
  expect saved(tab) == journal
  expect on_bench(tab) == ribs.replace(" ", ",")

  // Its ribs and its word are unused again.
  tab.click("Breathe out")
  expect tab.is_visible("Out of breath") and tab.texts(css("dd"))[1] == coughs
}

test "taking back the breath that woke her lays her down, and the next good one wakes her" {
  tab = open_game(on_the_brink)
  breathe(tab, "dahlia equinox native")
  expect tab.count(css(".puppet.lying")) == 0 and tab.count(css(".lit")) == 4
  tab.reload()
  tab.click("Take that breath back")
  expect tab.count(css(".puppet.lying")) == 1 and tab.count(css(".lit")) == 3
  breathe_well(tab)
  expect tab.count(css(".puppet.walking")) == 1 and tab.is_visible("Walking through town")
}

test "the hints lead away from a breath that was taken back, though its ribs fit" {
  tab = open_game(on_the_brink)
  breathe(tab, "dahlia equinox native")
  tab.click("Take that breath back")
  for _ in 0..3 { tab.click("Hint") }
  tab.click("Breathe out")
  expect tab.is_visible("Walking through town")
}

// A second tab could save such a move in earlier versions of the page.
test "a move that was saved after she ran out of breath isn't played when that's taken back" {
  // The first is a cough, and the second a good breath.
  late = each("dahlia equinox nutmeg", "during echidna nutmeg")
  tab = open_game(followed_by(out_of_breath, [late]))
  tab.click("Take that breath back")
  expect tab.texts(css(".run")) == ["3 of 4 in a row"] and tab.texts(css("h2 b")) == ["DEN"]
  expect saved(tab) == on_the_brink
}

test "taking a breath back leaves alone a game that has since taken its place" {
  tab = open_game(on_the_brink)
  breathe(tab, "dahlia equinox native")
  save_game(tab, on_a_second_run, is_heard: false)
  tab.click("Take that breath back")
  expect saved(tab) == on_a_second_run and tab.texts(css("h2 b")) == ["TEE"]
  expect tab.value("Rib 1") == ""
}
