// All tabs show one game. But a tab may not have heard what another has saved, if it was frozen or
// the save was a moment ago.
import random
import test_tabs { BrowserTab, css }
import ../journal { Journal }
import ../score as scores { HintedPlace }
import ../test_helpers/browser_saves { all_saved, save_game, save_walk, saved, showing_key }
import ../test_helpers/games { at_tusk, followed_by, on_the_brink, out_of_breath }
import ../test_helpers/player {
  breathe, make_fog_move, open_game, open_page, open_walk, start_at, type_ribs,
}
import ../test_helpers/screen { damage_notices, date_shown, marked, message, on_bench, score, word }
import ../test_helpers/walks { fog_walk, january, noon_on }
import ../walk { Walk }

with test_tabs, Clock = noon_on(january(11))

test "the game outlasts a reload, and follows another tab" {
  tab = open_page()
  other = open_page()
  other.type("Rib 1", "two")
  breathe(tab, "tab undo sofa kit")
  tab.reload()
  expect tab.texts(css("h2 b")) == ["BOAT"]
  expect other.texts(css("h2 b")) == ["BOAT"] and other.value("Rib 1") == ""
}

test "a reload and another tab show the game that was showing" {
  (tab, other) = (open_page(), open_page())
  open_walk(tab, 9)
  type_ribs(tab, "tab")
  expect date_shown(other) == january(9) and on_bench(other) == "tab,,,,"
  tab.reload()
  expect word(tab) == "TRUNK" and on_bench(tab) == "tab,,,,"
  other.click("Free game")
  expect word(tab) == "TUSK"
  tab.reload()
  expect word(tab) == "TUSK" and on_bench(tab) == ",,,"
}

test "a breath for a chest that another tab has already breathed isn't said to be taken" {
  tab = open_page()
  save_game(tab, followed_by(at_tusk, ["tab urge suds kit"]), is_heard: false)
  breathe(tab, "tab undo sofa kit")
  expect tab.texts(css("h2 b")) == ["BEST"]
  expect not message(tab).contains("She breathes out")
}

// Every move that's saved.
type Move = breath | cough | hint | take_back | new_game | own_word

// A breath or a cough is made with the ribs that are on the bench.
fn make(tab: BrowserTab, move: Move) {
  match move {
    :breath | :cough => tab.click("Breathe out")
    :hint => tab.click("Hint")
    :take_back => tab.click("Take that breath back")
    :new_game => {
      tab.click("New game")
      tab.click("Mammoth, with 5 ribs")
    }
    :own_word => start_at(tab, "cat")
  }
}

table ribs_at_den(move: Move) -> Str {
  :breath => "during echidna nutmeg"
  :cough  => "dahlia equinox nutmeg"
  else    => ""
}

fn progress(tab: BrowserTab) -> List<Text> { tab.texts(css("h2, .progress, .logbook summary")) }

test "a move is only made in the game that the player could see" {
  set_time_limit(120s)
  move = each(Move.all)
  seen = if move == :take_back { out_of_breath } else { on_the_brink }
  newest = each(
    followed_by(on_the_brink, ["dahlia equinox nutmeg"]),
    followed_by(on_the_brink, ["during echidna nutmeg"]),
    Journal { ..seen, seed: seen.seed + 20 },
    Journal { ..seen, edition: :second },
    Journal { ..seen, own_word: "cat" },
    at_tusk,
  )

  tab = open_game(seen)
  save_game(tab, newest, is_heard: false)
  type_ribs(tab, ribs_at_den(move))
  make(tab, move)
  expect saved(tab) == newest and tab.count(css(".flight:not(.lingering), .cough")) == 0
  expect tab.has_text(css(".toast"), "another tab")

  shown = progress(tab)
  tab.reload()
  expect progress(tab) == shown
}

test "a hint in another tab doesn't stop a move in this one, and is still counted" {
  tab = open_page()
  save_game(tab, Journal { ..at_tusk, hints: 1 }, is_heard: false)
  breathe(tab, "tab undo sofa kit")
  expect saved(tab) == Journal { ..followed_by(at_tusk, ["tab undo sofa kit"]), hints: 1 }
}

table ribs_at_fog(move: Move) -> Str {
  :breath => "fly orca gap"
  :cough  => "fly orca gym"
  else    => "fly"
}

test "a move isn't made in a tab that missed a switch of games" {
  (tab, move) = (open_page(), each(Move.all.filter(it => it != :take_back)))
  open_walk(tab, 11)
  type_ribs(tab, ribs_at_fog(move))
  tab.store(:local, showing_key, `{"walk": "2027-01-09"}`, is_heard: false)
  before = all_saved(tab)
  make(tab, move)
  expect all_saved(tab) == before and word(tab) == "TRUNK"
  expect tab.has_text(css(".toast"), "another tab")
}

test "a move isn't made in a tab that missed a move in the walk" {
  (tab, move) = (open_page(), each(Move.breath, Move.cough, Move.hint))
  open_walk(tab, 11)
  type_ribs(tab, ribs_at_fog(move))
  save_walk(tab, january(11), fog_walk(2), is_heard: false)
  before = all_saved(tab)
  make(tab, move)
  expect all_saved(tab) == before and word(tab) == "LET"
  expect tab.has_text(css(".toast"), "another tab")
}

test "a hint that a tab never heard of still costs the breath that's made there" {
  tab = open_page()
  open_walk(tab, 11)
  hinted = [HintedPlace { word: "fog", place: 0 }]
  save_walk(tab, january(11), Walk { ..fog_walk(0), hinted }, is_heard: false)
  make_fog_move(tab, 0)
  expect word(tab) == "YAP" and score(tab) == 35
}

test "opening a walk doesn't restart one that a tab never heard of" {
  tab = open_page()
  save_walk(tab, january(11), fog_walk(2), is_heard: false)
  open_walk(tab, 11)
  expect word(tab) == "LET"
}

// What a player can see of the game that's showing.
fn in_sight(tab: BrowserTab) -> Text {
  "{word(tab)} {on_bench(tab)} {marked(tab).map(it => "{it}").join("")} {score(tab) else -1} "
    + tab.texts(css(".progress, .choice, .logbook summary")).join(" ")
}

test "through random play in two tabs, each game comes back just as it was left" {
  set_time_limit(120s)
  var rng = random.new(each(1..=3))
  tabs = [open_page(), open_page()]

  // The free game is day 0.
  var left = Map<Int, Text>(), day = 0
  for _ in 0..60 {
    tab = tabs[rng.below(2)]
    left[day] = in_sight(tab)
    match rng.below(10) {
      0..=1 => {
        day = [0, 8, 11][rng.below(3)]
        if day != 0 {
          open_walk(tab, day)
        } else if date_shown(tab) is not none {
          tab.click("Free game")
        }

        expect left.get(day) is none or left.get(day) == in_sight(tab)
      }
      2 => {
        tab.reload()
        expect left.get(day) == in_sight(tab)
      }
      _ if tab.count(css(".bench")) == 0 => {}
      3..=4 => {
        hinted = marked(tab)
        tab.click(css(".place:nth-child({rng.below(3) + 1}) .choice:first-child"))
        expect marked(tab) == hinted
      }
      5..=7 => for _ in 0..2 { tab.click("Hint") }
      else => tab.click("Breathe out")
    }

    expect in_sight(tabs[0]) == in_sight(tabs[1]) and damage_notices(tab) == []
  }
}
