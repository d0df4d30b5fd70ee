// What the page says of a saved game that it can't wholly restore.
import test_tabs { BrowserTab, css }
import ./player { breathe, open_saved }

with test_tabs

const elephant: Str = embed "old_games/elephant.json"

const partly_lost = "Part of this game couldn't be restored."

fn notices(tab: BrowserTab) -> List<Text> { tab.texts(css(".damage")) }

test "a misspelled rib sets a finished game back to its start, and the page says so" {
  tab = open_saved(elephant.replace(`"tab"`, `"tqb"`))
  expect tab.texts(css("h2 b")) == ["TUSK"] and notices(tab) == [partly_lost]
  breathe(tab, "tab undo sofa kit")
  tab.reload()
  expect tab.texts(css("h2 b")) == ["BOAT"] and notices(tab) == [partly_lost]
}

test "a save that can't be read at all isn't lost without a word" {
  tab = open_saved(elephant[..100])
  expect tab.texts(css("h2 b")) == ["TUSK"]
  expect notices(tab) == ["Your saved game couldn't be restored."]
  breathe(tab, "tab undo sofa kit")
  expect notices(tab) == []
}
