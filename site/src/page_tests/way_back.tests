// Taking a breath back, when she's out of breath or there's no way on.
import test_tabs { BrowserTab, css }
import ../journal { GivenUpWord, Journal }
import ../planner
import ../test_helpers/browser_saves { save_game, saved, saved_game, walk_key }
import ../test_helpers/games {
  calf, cut_to, followed_by, mammoth_from, no_way_on, on_the_brink, out_of_breath, replay_of,
}
import ../test_helpers/lists { list_of_walks }
import ../test_helpers/old_saves { old_walk_at_latex, old_walk_taken_back }
import ../test_helpers/player {
  breathe, breathe_well, finish_by_hints, listed, open_game, open_page, open_saved, open_walk,
  type_ribs,
}
import ../test_helpers/screen {
  chest_and_baskets, damage_notices, drawn_ribs, endings, lengths, marked, message, on_bench, score,
  word,
}
import ../test_helpers/walks { january, noon_on }
import ../way_back

with test_tabs, Clock = noon_on(january(9))

const take_back = "Take that breath back"

// The way back from a dead end.

// Finds a calf whose last chest but one can spell AXE, and breathes up to there. The last chest
// would then need a rib of eight letters that starts with X, and the list has none.
fn approach_dead_end(tab: BrowserTab) -> List<Text> {
  for seed in 0..20 {
    save_game(tab, Journal { breed: :calf, seed: u32(seed) })
    breathe_well(tab, times: 5)
    game = saved_game(tab)
    ribs = [0, 1, 2].filter_map(place => {
      planner.unused_ribs(game.lexicon, game.chest, place)
        .first_where(rib => rib[rib.size - 1] == "axe"[place])
    })

    if ribs.size == 3 { return ribs }
  }

  panic("No calf can spell it.")
}

test "a word that no ribs can grow leaves her out of breath, until it's taken back" {
  set_time_limit(120s)
  tab = open_page()
  ribs = approach_dead_end(tab)
  breathe(tab, ribs.join(" "))
  expect tab.is_visible("Out of breath") and tab.count(css(".puppet.walking")) == 0
  expect drawn_ribs(tab) == ribs.join(" ").upper_ascii()
  expect tab.texts(css(".flier")) == ["A", "X", "E"]

  tab.click(take_back)
  expect message(tab) == "Change a rib, so that she breathes out something other than AXE."
  expect tab.value("Rib 2") == ribs[1] and tab.count(css(".puppet.walking")) == 1
  breathe_well(tab, times: 2)
  expect tab.is_visible("She reaches the sea") and tab.texts(css("dd")) == ["7", "0", "0", "0"]
}

// Few words leave her out of breath, so these calves were found by a search. Each has a chest that
// can spell AXE. This one's next good breath wakes her, on her second run.
const on_a_second_run = calf(2, [
  "nor ammo pub", "reel outdo bow", "lung overdo wand", "genie outfit drake", "glass oracle debit",
  "short embargo trump", "trust oversee pebble",
])

const one_into_a_third_run = calf(1, [
  "ego anew run", "owe whisk none", "ease keeper ewer", "elect recipe river", "eager retina refit",
  "roach avocado tarot", "hefty onshore theirs", "yeoman equator superb", "yogurt echidna sequin",
])

const awake_after_a_cough = calf(3, [
  "her aria yew", "rap alpha wart", "plus alkali trip", "swoon indigo plant",
  "nether oddness total", "nuclei orbital total",
])

test "taking a breath back restores the chest, the baskets, the run and the coughs" {
  (journal, ribs, before, after, coughs) = each(
    (on_the_brink, "dahlia equinox native", "3 of 4 in a row", "Awake", "0"),
    (on_a_second_run, "trauma equinox empire", "3 of 4 in a row", "Awake", "1"),
    (one_into_a_third_run, "trauma appendix native", "1 of 4 in a row", "2 of 4 in a row", "2"),
    (awake_after_a_cough, "iguana lunchbox league", "Crossing the fields", "Awake", "1"),
  )

  tab = open_game(journal)
  dealt = chest_and_baskets(tab)
  expect dealt.size > 7 and tab.texts(css(".run")) == [before]
  breathe(tab, ribs)
  expect tab.is_visible("Out of breath") and tab.texts(css(".run")) == [after]
  expect tab.texts(css("dd"))[1] == coughs

  tab.click(take_back)
  expect chest_and_baskets(tab) == dealt and tab.texts(css(".run")) == [before]
  expect saved(tab) == journal
  expect on_bench(tab) == ribs.replace(" ", ",")

  // Its ribs and its word are unused again.
  tab.click("Breathe out")
  expect tab.is_visible("Out of breath") and tab.texts(css("dd"))[1] == coughs
}

test "taking back the breath that woke her lays her down, and the next good one wakes her" {
  tab = open_game(on_the_brink)
  breathe(tab, "dahlia equinox native")
  expect tab.count(css(".puppet.lying")) == 0 and tab.count(css(".lit")) == 4
  tab.reload()
  tab.click(take_back)
  expect tab.count(css(".puppet.lying")) == 1 and tab.count(css(".lit")) == 3
  breathe_well(tab)
  expect tab.count(css(".puppet.walking")) == 1 and tab.is_visible("Walking through town")
}

test "the hints lead away from a breath that was taken back, though its ribs fit" {
  tab = open_game(on_the_brink)
  breathe(tab, "dahlia equinox native")
  tab.click(take_back)
  for _ in 0..3 { tab.click("Hint") }
  tab.click("Breathe out")
  expect tab.is_visible("Walking through town")
}

// A second tab could save such a move in earlier versions of the page.
test "a move that was saved after she ran out of breath isn't played when that's taken back" {
  // The first is a cough, and the second a good breath.
  late = each("dahlia equinox nutmeg", "during echidna nutmeg")
  tab = open_game(followed_by(out_of_breath, [late]))
  tab.click(take_back)
  expect tab.texts(css(".run")) == ["3 of 4 in a row"] and tab.texts(css("h2 b")) == ["DEN"]
  expect saved(tab) == on_the_brink
}

test "taking a breath back leaves alone a game that has since taken its place" {
  tab = open_game(on_the_brink)
  breathe(tab, "dahlia equinox native")
  save_game(tab, on_a_second_run, is_heard: false)
  tab.click(take_back)
  expect saved(tab) == on_a_second_run and tab.texts(css("h2 b")) == ["TEE"]
  expect tab.value("Rib 1") == ""
}

// The way back from a chest with no way on.

const ways_out = "Take back her last breath, or try ribs of your own."

// The walk for the 9th, with the word, the score and the news that each breath gives.
const to_xerox = [
  ("tao roux umbel nori kip", "OXLIP", 100, "An ear twitches."),
  ("okra xylem lanai ibis pas", "AMISS", 88, "Her trunk lifts from the ground."),
  ("aqua myself itself sari six", "AFFIX", 92, "One eye opens a crack."),
  ("apex facade falcon igloo xenon", "XENON", 92, "She's awake, and on her feet!"),
  ("xylene eleven notepad obese naked", "ENDED", 91, "On she goes."),
  ("earwax native daughter embryo detox", "XEROX", 93, ways_out),
]

const on_from_ended = [
  "eyelid nuance downfall enigma dimly",
  "debris ecstatic libretto armful yield",
  "sunroof clerical ordinary larvae diaper",
  "festoon laureate yuletide emerald royalty",
  "nirvana external espresso devotion yardage",
]

// Whether the page says that there's no way on, which it never does without offering the way back.
fn says_no_way_on(tab: BrowserTab) -> Bool {
  is_said = tab.screen().contains("There's no way on")
  expect tab.is_visible(take_back) == is_said
  is_said
}

// Returns the chest and the baskets that she had at ENDED.
fn walk_to_xerox(tab: BrowserTab) -> List<Text> {
  open_walk(tab, 9)
  var before = List<Text>()
  for (ribs, new_word, points, news) in to_xerox {
    expect not says_no_way_on(tab)
    before = chest_and_baskets(tab)
    breathe(tab, ribs)
    expect word(tab) == new_word and score(tab) == points
    expect message(tab) == "She breathes out {new_word}. {news}"
  }

  expect says_no_way_on(tab)
  before
}

fn back_at_ended() -> BrowserTab {
  tab = open_page()
  before = walk_to_xerox(tab)
  tab.click(take_back)
  expect word(tab) == "ENDED" and chest_and_baskets(tab) == before
  tab
}

test "the breath that led to XEROX can be taken back, and the walk then counts for the streak" {
  set_time_limit(120s)
  tab = back_at_ended()
  expect lengths(tab) == "66865"
  expect tab.count(css(".puppet.walking")) == 1 and score(tab) == 91
  expect on_bench(tab) == "earwax,native,daughter,embryo,detox" and not says_no_way_on(tab)

  breathe(tab, "eyelid nuance downfall enigma dimly")
  expect word(tab) == "DELAY" and score(tab) == 82
  finish_by_hints(tab)
  expect tab.is_visible("She reaches the sea") and listed(tab)[0] == "1"
}

test "the hints lead away from XEROX once it's been taken back, even after a reload" {
  set_time_limit(120s)
  tab = back_at_ended()
  tab.reload()
  tab.click("Hint")
  expect message(tab).starts_with("A puppeteer whispers: “Try ")
  expect on_bench(tab) != "earwax,native,daughter,embryo,detox"
  finish_by_hints(tab)
  expect tab.is_visible("She reaches the sea") and not tab.has_text(css(".logbook"), "XEROX")
}

test "with no way on, a hint warns of a dead end, and the way back from both is saved as it was" {
  set_time_limit(120s)
  tab = open_page()
  _ = walk_to_xerox(tab)
  type_ribs(tab, "xylitol echidna relevant oppose xerox")
  tab.click("Hint")
  expect message(tab) == "A puppeteer whispers: “That's a dead end. {ways_out}”"
  expect on_bench(tab) == "xylitol,echidna,relevant,oppose,xerox" and marked(tab) == []

  tab.click("Breathe out")
  expect tab.is_visible(
    "The baskets have no unused ribs that could grow LATEX into her next chest."
  )
  expect score(tab) == 85 and tab.texts(css("dd"))[..3] == ["7", "0", "0"]

  tab.click(take_back)
  expect message(tab) == ways_out
  breathe(tab, "xylitol echidna relevant oblong xerox")
  expect message(tab).starts_with("She coughs!")
  tab.click("Hint")
  expect message(tab) == "A puppeteer whispers: “Try OPPOSE for rib 4.”"
  tab.click(take_back)
  expect tab.stored(:local, walk_key(january(9))) == old_walk_taken_back
}

fn open_old_walk(text: Str) -> BrowserTab {
  tab = open_page()
  tab.store(:local, walk_key(january(9)), text)
  open_walk(tab, 9)
  tab
}

test "a walk that was saved after going back opens at ENDED, with XEROX given up" {
  set_time_limit(120s)
  tab = open_old_walk(old_walk_taken_back)
  expect word(tab) == "ENDED" and score(tab) == 86 and damage_notices(tab) == []

  // A hint would leave these ribs alone, if their word hadn't been given up.
  type_ribs(tab, "earwax native daughter embryo detox")
  expect endings(tab) == "XEROX"
  tab.click("Hint")
  expect marked(tab).size == 1 and endings(tab) != "XEROX"
}

test "a walk's copied result has no row for a breath that was taken back" {
  set_time_limit(120s)
  tab = open_old_walk(old_walk_taken_back)
  for ribs in on_from_ended { breathe(tab, ribs) }
  expect tab.texts(css(".epilogue"))
    == ["Her chest is as deep as it goes, and her last word, ALONE, drifts over the water."]

  tab.click("Copy the result")
  expect (tab.copied() else "").cut_last('\n').0 == """
    🐘 The Breathing Elephant, 2027-01-09
    She reaches the sea: 61 of 100
    🟨🟨🟨🟨🟨
    🟨🟦🟨🟦🟨
    🟨🟨🟨🟨🟨
    🟨🟨🟨🟨🟦
    🟦🟨🟨🟨🟨
    🟦🟦🟦🟦🟦
    🟦🟦🟦🟦🟦
    🟦🟦🟦🟦🟦
    🟦🟦🟦🟦🟦
    🟦🟦🟦🟦🟦
    """
}

test "a walk that was saved at LATEX goes back twice, and keeps its hint and its cough" {
  set_time_limit(120s)
  tab = open_old_walk(old_walk_at_latex)
  expect tab.is_visible("Out of breath") and score(tab) == 78

  tab.click(take_back)
  expect word(tab) == "XEROX" and says_no_way_on(tab) and not message(tab).contains("Change a rib")
  tab.click("Hint")
  expect not message(tab).contains("breathe out")

  tab.click(take_back)
  for _ in 0..2 {
    expect word(tab) == "ENDED" and tab.count(css(".puppet.walking")) == 1 and score(tab) == 86
    expect tab.count(css(".damage")) == 0
    tab.reload()
  }

  for ribs in on_from_ended { breathe(tab, ribs) }
  expect tab.is_visible("She reaches the sea") and tab.texts(css("dd"))[..3] == ["10", "1", "1"]
  expect listed(tab)[2] == "Ended at the sea: {score(tab) else -1} of 100"
}

// At LATEX, the baskets' only familiar word is XEROX, which is a dead end. This was found by
// a search.
const short_of_a_rare_word = mammoth_from("vixen", 101_655, [
  "vex isle xenon echo nun", "xylem extra nicely onto nor", "maple annex yardage owner rot",
  "ethic xylitol echidna rowan tug", "crypt lighter allegro novel ghoul",
  "tunnel regatta outcast little latex",
])

test "she can go on by a word that no hint would aim for" {
  set_time_limit(120s)
  tab = open_game(short_of_a_rare_word)
  type_ribs(tab, "linnet appease truthful escapee xerox")
  tab.click("Hint")
  expect says_no_way_on(tab) and marked(tab) == []
  expect message(tab) == "A puppeteer whispers: “You've found a way that I didn't know.”"
  tab.click("Breathe out")
  expect word(tab) == "TELEX" and not says_no_way_on(tab)
}

test "a free game has the same way out, and its result keeps the cough and the hint made there" {
  set_time_limit(120s)
  tab = open_game(no_way_on)
  tab.click("Hint")
  breathe(tab, "xylitol echidna ridicule offend xerox")
  expect message(tab).starts_with("She coughs!") and says_no_way_on(tab) and marked(tab) == [1]

  // The same breath leads back to the same chest, with its hint.
  tab.click(take_back)
  expect word(tab) == "EXALT" and marked(tab) == [] and not says_no_way_on(tab)
  tab.click("Breathe out")
  expect message(tab) == "She breathes out XEROX. {ways_out}"
  expect says_no_way_on(tab) and marked(tab) == [1]

  tab.click(take_back)
  finish_by_hints(tab)
  tab.click("Copy the result")
  expect tab.texts(css("dd"))[1] == "1" and tab.copied()?.contains(" 1 cough, ") == true
  expect tab.count(css(".damage")) == 0
}

test "going back lays her down again, and a cough that came after doesn't break her run" {
  set_time_limit(120s)
  tab = open_saved(`{"breed":"mammoth","seed":204941,"edition":"second","own_word":"vixen"}`)
  for ribs in no_way_on.exhales { breathe(tab, ribs.join(" ")) }
  expect word(tab) == "XEROX" and says_no_way_on(tab) and score(tab) == 71
  expect tab.count(css(".puppet.walking")) == 1
  breathe(tab, "xylitol echidna ridicule offend xerox")
  expect score(tab) == 66

  tab.click(take_back)
  expect word(tab) == "EXALT" and tab.is_visible("3 of 4 in a row") and score(tab) == 61
  expect tab.count(css(".puppet.lying")) == 1
  for rib in ["ELIXIR", "APPAREL", "LLAMA"] {
    tab.click("Hint")
    expect message(tab).starts_with("A puppeteer whispers: “Try {rib} for rib ")
  }

  tab.click("Breathe out")
  expect message(tab) == "She breathes out RELAX. She's awake, and on her feet!"
}

test "she goes back as far as she has to, and no further" {
  set_time_limit(120s)

  // RELAX is the only familiar word in EXALT's baskets.
  at_exalt = cut_to(no_way_on, 3)
  chest = replay_of(at_exalt).game.chest
  given_up = [GivenUpWord { chest, word: "relax", coughs: 0, hints_so_far: 0 }]
  tab = open_game(Journal { ..no_way_on, given_up })
  tab.click(take_back)
  expect word(tab) == "EXALT" and says_no_way_on(tab) and not message(tab).contains("Change a rib")

  tab.click(take_back)
  tab.reload()
  expect word(tab) == "MINTY" and on_bench(tab) == "midge,index,novella,twirl,yet"
  expect not says_no_way_on(tab)
}

test "a tab that's behind takes back no second breath" {
  tab = open_game(no_way_on)
  var newest = no_way_on
  _ = way_back.take_back(edit newest, list_of_walks())
  if each(false, true) { newest.exhales = no_way_on.exhales }
  save_game(tab, newest, is_heard: false)
  tab.click(take_back)
  expect saved(tab) == newest and tab.has_text(css(".toast"), "another tab")
}
