// What the page says once no run could wake her.
import test_tabs { BrowserTab, css }
import ../breeds { Breed }
import ../journal { Journal }
import ../test_helpers/games { cut_to }
import ../test_helpers/old_saves { old_sleepy_calf, read_journal }
import ../test_helpers/player { breathe, breathe_well, cough, open_game }
import ../test_helpers/screen { message }

with test_tabs

fn gauges(tab: BrowserTab) -> List<Text> { tab.texts(css(".run, .depth")) }

test "the sleepy calf is promised a run only while there's room for one" {
  whole = read_journal(old_sleepy_calf)
  tab = open_game(cut_to(whole, 12))
  breathe(tab, "health explain median")
  expect message(tab) == "She coughs! HNN isn't a word that she knows. The run starts again."
  expect gauges(tab) == ["0 of 4 in a row", "Chest: 19 of 22 letters"]

  breathe(tab, "herald embargo median")
  breathe(tab, "debris override nephew")
  expect tab.texts(css("h2 b")) == ["SEW"]
  expect gauges(tab) == ["2 of 4 in a row", "Chest: 21 of 22 letters"]

  // The second time, there's no run left to break.
  for _ in 0..2 {
    breathe(tab, "sixteen emergent wither")
    expect message(tab) == "She coughs! NTR isn't a word that she knows. Too late to wake her."
    expect gauges(tab) == ["Too late to wake her", "Chest: 21 of 22 letters"]
  }

  tab.reload()
  expect gauges(tab) == ["Too late to wake her", "Chest: 21 of 22 letters"]
  breathe(tab, "sandbag exchange weevil")
  expect tab.texts(css("h2 b")) == ["GEL"]
  expect gauges(tab) == ["Too late to wake her", "Chest: 22 of 22 letters"]
  breathe(tab, "glitter euphoria lemming")
  expect tab.texts(css("h2")) == ["She sleeps on"] and gauges(tab)[0] == "Too late to wake her"
}

// One for the chest on the bench, and one for each letter that the gauge has yet to gain.
fn most_breaths_left(tab: BrowserTab) -> Int {
  [letters, deepest] = gauges(tab)[1].words().list().filter_map(word => word.to_int())
    else panic("It has two figures.")
  Int(tab.is_visible(css(".bench"))) + deepest - letters
}

fn expect_gauge(tab: BrowserTab, run: Int) -> Bool {
  is_too_late = run + most_breaths_left(tab) < 4
  expect gauges(tab)[0] == if is_too_late { "Too late to wake her" } else { "{run} of 4 in a row" }
  is_too_late
}

test "however her runs are broken, the page says that it's too late just when it is" {
  set_time_limit(120s)
  tab = open_game(Journal(each(Breed.all), 1))
  longest_run = each(1..=3)
  var run = 0, was_too_late = false
  while tab.is_visible(css(".bench")) {
    if run == longest_run {
      cough(tab)
      run = 0
      ending = if expect_gauge(tab, run) {
        "Too late to wake her."
      } else {
        "The run starts again."
      }

      expect message(tab).ends_with("isn't a word that she knows. {ending}")
    }

    breathe_well(tab)
    run += 1
    is_too_late = expect_gauge(tab, run)
    expect is_too_late or not was_too_late
    was_too_late = is_too_late
  }

  expect tab.is_visible("She sleeps on") and was_too_late
}
