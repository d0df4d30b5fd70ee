// What the page says of a save that it can't wholly restore, and that it costs no other game.
import json
import test_tabs { css, wait }
import time { Date }
import ../journal { Journal }
import ../test_helpers/browser_saves { save_game, save_walk, saved_key, showing_key, walk_key }
import ../test_helpers/games { cut_to, out_of_breath }
import ../test_helpers/lists { list_of_walks }
import ../test_helpers/old_saves { old_elephant, old_sleepy_calf, read_journal }
import ../test_helpers/player {
  breathe, breathe_well, cough, listed, make_fog_move, open_game, open_page, open_saved, open_walk,
}
import ../test_helpers/screen { damage_notices, score, word }
import ../test_helpers/walks { answered, fog_walk, january, noon_on }

with test_tabs, Clock = noon_on(january(11))

const unreadable = "Your saved game couldn't be restored."
const partly_lost = "Part of this game couldn't be restored."

test "a misspelled rib sets a finished game back to its start, and the page says so" {
  tab = open_saved(old_elephant.replace(`"tab"`, `"tqb"`))
  expect tab.texts(css("h2 b")) == ["TUSK"] and damage_notices(tab) == [partly_lost]
  breathe(tab, "tab undo sofa kit")
  tab.reload()
  expect tab.texts(css("h2 b")) == ["BOAT"] and damage_notices(tab) == [partly_lost]
}

test "a save that can't be read at all isn't lost without a word" {
  tab = open_saved(old_elephant[..100])
  expect tab.texts(css("h2 b")) == ["TUSK"]
  expect damage_notices(tab) == [unreadable]
  breathe(tab, "tab undo sofa kit")
  expect damage_notices(tab) == []
}

test "a journal that can't be read gives the first game" {
  tab = open_page()
  tab.store(:local, saved_key, `{"breed": "walrus"`)
  tab.reload()
  expect tab.texts(css("h2 b")) == ["TUSK"]
}

type Harm = misspelled | rib_lost | rib_added | emptied | after_the_end

fn damaged(take journal: Journal, at: Int, harm: Harm) -> Journal {
  match harm {
    :misspelled => journal.exhales[at][1] = journal.exhales[at][1][..1] + "qqq"
    :rib_lost => _ = journal.exhales[at].pop()
    :rib_added => journal.exhales[at].push("tab")
    :emptied => journal.exhales[at].clear()
    :after_the_end => journal.exhales.push(copy journal.exhales[at])
  }

  journal
}

test "whichever move no longer fits, and for whatever reason, the page says so" {
  set_time_limit(120s)
  (tab, whole) = (open_page(), read_journal(each(old_elephant, old_sleepy_calf)))
  harm = each(Harm.all)
  for at in 0..whole.exhales.size {
    save_game(tab, damaged(whole, at, harm))
    expect damage_notices(tab) == [partly_lost]
  }

  save_game(tab, whole)
  expect damage_notices(tab) == []
}

test "a hint for a place that the game never had is damage too" {
  tab = open_page()
  tab.click("Hint")
  whole = tab.stored(:local, saved_key) else panic("It's saved.")
  expect damage_notices(tab) == []
  (from, to) = each((`"tusk"`, `"tqsk"`), (`"place":0`, `"place":4`), (`"place":0`, `"place":-1`))
  tab.store(:local, saved_key, whole.replace(from, to))
  expect damage_notices(tab) == [partly_lost]
}

test "a saved word that couldn't have started its game is damage, and she can still be played" {
  word = each("", "cqt", "CAT", "cats", "fox", "né")
  tab = open_game(Journal { ..Journal(:calf, 0), own_word: word })
  expect tab.texts(css("h2 b")) == ["AIR"] and damage_notices(tab) == [partly_lost]
  breathe_well(tab)
  tab.reload()
  expect tab.is_visible("1 of 4 in a row") and damage_notices(tab) == [partly_lost]
}

test "a save that's whole gets no notice, wherever it was left" {
  set_time_limit(120s)
  (tab, whole) =
    (open_page(), each(read_journal(old_elephant), read_journal(old_sleepy_calf), out_of_breath))
  expect damage_notices(tab) == []
  for moves in 0..=whole.exhales.size {
    save_game(tab, cut_to(whole, moves))
    expect damage_notices(tab) == []
  }
}

test "nothing that a player does makes a save look damaged" {
  tab = open_game(out_of_breath)
  tab.click("Take that breath back")
  cough(tab)
  tab.click("Breathe out")
  breathe(tab, "dah wrong native")
  tab.click("Hint")
  breathe_well(tab)
  tab.reload()
  expect damage_notices(tab) == []
}

test "the notice can be dismissed until the game is next opened, and a new game has none" {
  tab = open_saved(old_elephant.replace(`"tab"`, `"tqb"`))
  tab.click("Dismiss")
  breathe(tab, "tab undo sofa kit")
  expect damage_notices(tab) == []
  tab.reload()
  expect damage_notices(tab) == [partly_lost]
  tab.click("New game")
  tab.click("Calf, with 3 ribs")
  expect damage_notices(tab) == []
}

test "a damaged walk gets the usual notice, counts for what's left of it, and costs no other" {
  whole = json.encode(fog_walk(8))
  (damaged, notice, standing) = each(
    (whole.replace("orca", "orqa"), partly_lost, "Under way"),
    (whole[..100], unreadable, "Not begun"),
    (whole.replace("hinted", "hinqed"), unreadable, "Not begun"),
  )

  tab = open_page()
  breathe(tab, "tab undo sofa kit")
  save_walk(tab, january(10), answered(january(10), list_of_walks()))
  tab.store(:local, walk_key(january(11)), damaged)
  tab.reload()
  expect word(tab) == "BOAT" and damage_notices(tab) == []
  expect listed(tab)[..4] == ["1", "50", standing, "Ended at the sea: 50 of 100"]

  // It's said again each time that the walk is opened.
  for _ in 0..2 {
    open_walk(tab, 11)
    expect word(tab) == "FOG" and damage_notices(tab) == [notice]
    tab.click("Dismiss")
    open_walk(tab, 10)
    expect tab.is_visible("She reaches the sea") and damage_notices(tab) == []
  }

  open_walk(tab, 11)
  make_fog_move(tab, 0)
  expect score(tab) == 65
}

test "in a year of walks, damage to one leaves the others and the free game as they were" {
  set_time_limit(120s)
  (tab, lexicon) = (open_page(), list_of_walks())
  breathe(tab, "tab undo sofa kit")
  for date in january(1).through(Date { year: 2027, month: 12, day: 31 }) {
    save_walk(tab, date, answered(date, lexicon), is_heard: false)
  }

  wait(24h * 354)
  tab.reload()
  expect listed(tab) == ["365", "50"] + List.filled(7, Text("Ended at the sea: 50 of 100"))

  tab.store(:local, "breathing-elephant-walk/2027-12-01", "[")
  tab.reload()
  expect word(tab) == "BOAT" and damage_notices(tab) == [] and listed(tab)[..2] == ["30", "50"]
  for day in ["2027-01-01", "2027-11-30", "2027-12-02"] {
    tab.visit("/?day={day}")
    expect tab.is_visible("She reaches the sea") and score(tab) == 50 and damage_notices(tab) == []
  }
}

test "a score that's been changed in the save is worked out again" {
  tab = open_page()
  tab.store(:local, walk_key(january(11)), json.encode(fog_walk(8)).replace(":55", ":95"))
  expect listed(tab)[..3] == ["1", "55", "Ended at the sea: 55 of 100"]
}

test "damage to the free game, a bench or the choice of game costs no walk" {
  (key, shown) = each(
    (saved_key, "LET"),
    ("breathing-elephant-walk-bench/2027-01-11", "LET"),
    ("breathing-elephant-walk/soon", "LET"),
    (showing_key, "TUSK"),
  )

  tab = open_page()
  save_walk(tab, january(11), fog_walk(2))
  open_walk(tab, 11)
  tab.store(:local, key, `{"walk": "2026-`)
  tab.reload()
  expect word(tab) == shown and damage_notices(tab) == []
  open_walk(tab, 11)
  expect word(tab) == "LET" and score(tab) == 72
}
