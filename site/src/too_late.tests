// What the page says once no run could wake her.
import json
import test_tabs { BrowserTab, css }
import ./journal { Journal }
import ./player { breathe, message, open_game }

with test_tabs

const sleepy_calf: Str = embed "old_games/sleepy_calf.json"

fn gauges(tab: BrowserTab) -> List<Text> { tab.texts(css(".run, .depth")) }

test "the sleepy calf is promised a run only while there's room for one" {
  whole = json.try_decode<Journal>(sleepy_calf) else panic("The journal can't be read.")
  tab = open_game(Journal { ..whole, exhales: whole.exhales[..12] })
  breathe(tab, "health explain median")
  expect message(tab) == "She coughs! HNN isn't a word that she knows. The run starts again."
  expect gauges(tab) == ["0 of 4 in a row", "Chest: 19 of 22 letters"]

  breathe(tab, "herald embargo median")
  breathe(tab, "debris override nephew")
  expect tab.texts(css("h2 b")) == ["SEW"]
  expect gauges(tab) == ["2 of 4 in a row", "Chest: 21 of 22 letters"]

  // The second time, there's no run left to break.
  for _ in 0..2 {
    breathe(tab, "sixteen emergent wither")
    expect message(tab) == "She coughs! NTR isn't a word that she knows. Too late to wake her."
    expect gauges(tab) == ["Too late to wake her", "Chest: 21 of 22 letters"]
  }

  tab.reload()
  expect gauges(tab) == ["Too late to wake her", "Chest: 21 of 22 letters"]
  breathe(tab, "sandbag exchange weevil")
  expect tab.texts(css("h2 b")) == ["GEL"]
  expect gauges(tab) == ["Too late to wake her", "Chest: 22 of 22 letters"]
  breathe(tab, "glitter euphoria lemming")
  expect tab.texts(css("h2")) == ["She sleeps on"] and gauges(tab)[0] == "Too late to wake her"
}
