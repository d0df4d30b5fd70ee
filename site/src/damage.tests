// What the page says of a saved game that it can't wholly restore.
import test_tabs { css }
import ./journal { Journal }
import ./test_helpers/browser_saves { save_game, saved_key }
import ./test_helpers/games { cut_to, out_of_breath }
import ./test_helpers/old_saves { old_elephant, old_sleepy_calf, read_journal }
import ./test_helpers/player { breathe, breathe_well, cough, open_game, open_page, open_saved }
import ./test_helpers/screen { damage_notices }

with test_tabs

const partly_lost = "Part of this game couldn't be restored."

test "a misspelled rib sets a finished game back to its start, and the page says so" {
  tab = open_saved(old_elephant.replace(`"tab"`, `"tqb"`))
  expect tab.texts(css("h2 b")) == ["TUSK"] and damage_notices(tab) == [partly_lost]
  breathe(tab, "tab undo sofa kit")
  tab.reload()
  expect tab.texts(css("h2 b")) == ["BOAT"] and damage_notices(tab) == [partly_lost]
}

test "a save that can't be read at all isn't lost without a word" {
  tab = open_saved(old_elephant[..100])
  expect tab.texts(css("h2 b")) == ["TUSK"]
  expect damage_notices(tab) == ["Your saved game couldn't be restored."]
  breathe(tab, "tab undo sofa kit")
  expect damage_notices(tab) == []
}

type Damage = misspelled | rib_lost | rib_added | emptied | after_the_end

fn damaged(take journal: Journal, at: Int, damage: Damage) -> Journal {
  match damage {
    :misspelled => journal.exhales[at][1] = journal.exhales[at][1][..1] + "qqq"
    :rib_lost => _ = journal.exhales[at].pop()
    :rib_added => journal.exhales[at].push("tab")
    :emptied => journal.exhales[at].clear()
    :after_the_end => journal.exhales.push(copy journal.exhales[at])
  }

  journal
}

test "whichever move no longer fits, and for whatever reason, the page says so" {
  set_time_limit(120s)
  (tab, whole) = (open_page(), read_journal(each(old_elephant, old_sleepy_calf)))
  damage = each(Damage.all)
  for at in 0..whole.exhales.size {
    save_game(tab, damaged(whole, at, damage))
    expect damage_notices(tab) == [partly_lost]
  }

  save_game(tab, whole)
  expect damage_notices(tab) == []
}

test "a hint for a place that the game never had is damage too" {
  tab = open_page()
  tab.click("Hint")
  whole = tab.stored(:local, saved_key) else panic("It's saved.")
  expect damage_notices(tab) == []
  (from, to) = each((`"tusk"`, `"tqsk"`), (`"place":0`, `"place":4`), (`"place":0`, `"place":-1`))
  tab.store(:local, saved_key, whole.replace(from, to))
  expect damage_notices(tab) == [partly_lost]
}

test "a saved word that couldn't have started its game is damage, and she can still be played" {
  word = each("", "cqt", "CAT", "cats", "fox", "né")
  tab = open_game(Journal { ..Journal(:calf, 0), own_word: word })
  expect tab.texts(css("h2 b")) == ["AIR"] and damage_notices(tab) == [partly_lost]
  breathe_well(tab)
  tab.reload()
  expect tab.is_visible("1 of 4 in a row") and damage_notices(tab) == [partly_lost]
}

test "a save that's whole gets no notice, wherever it was left" {
  set_time_limit(120s)
  (tab, whole) =
    (open_page(), each(read_journal(old_elephant), read_journal(old_sleepy_calf), out_of_breath))
  expect damage_notices(tab) == []
  for moves in 0..=whole.exhales.size {
    save_game(tab, cut_to(whole, moves))
    expect damage_notices(tab) == []
  }
}

test "nothing that a player does makes a save look damaged" {
  tab = open_game(out_of_breath)
  tab.click("Take that breath back")
  cough(tab)
  tab.click("Breathe out")
  breathe(tab, "dah wrong native")
  tab.click("Hint")
  breathe_well(tab)
  tab.reload()
  expect damage_notices(tab) == []
}

test "the notice can be dismissed until the game is next opened, and a new game has none" {
  tab = open_saved(old_elephant.replace(`"tab"`, `"tqb"`))
  tab.click("Dismiss")
  breathe(tab, "tab undo sofa kit")
  expect damage_notices(tab) == []
  tab.reload()
  expect damage_notices(tab) == [partly_lost]
  tab.click("New game")
  tab.click("Calf, with 3 ribs")
  expect damage_notices(tab) == []
}

test "a journal that can't be read gives the first game" {
  tab = open_page()
  tab.store(:local, saved_key, `{"breed": "walrus"`)
  tab.reload()
  expect tab.texts(css("h2 b")) == ["TUSK"]
}
