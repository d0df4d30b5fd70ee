// A tab may not have heard what another has saved, if it was frozen or the save was a moment ago.
import test_tabs { BrowserTab, css }
import ./journal { Journal }
import ./test_helpers/browser_saves { save_game, saved }
import ./test_helpers/games { at_tusk, followed_by, on_the_brink, out_of_breath }
import ./test_helpers/player { breathe, open_game, open_page, start_at }
import ./test_helpers/screen { message }

with test_tabs

test "a breath for a chest that another tab has already breathed isn't said to be taken" {
  tab = open_page()
  save_game(tab, followed_by(at_tusk, ["tab urge suds kit"]), is_heard: false)
  breathe(tab, "tab undo sofa kit")
  expect tab.texts(css("h2 b")) == ["BEST"]
  expect not message(tab).contains("She breathes out")
}

// Every move that's saved.
type Move = breath | cough | hint | take_back | new_game | own_word

fn make(tab: BrowserTab, move: Move) {
  match move {
    :breath => breathe(tab, "during echidna nutmeg")
    :cough => breathe(tab, "dahlia equinox nutmeg")
    :hint => tab.click("Hint")
    :take_back => tab.click("Take that breath back")
    :new_game => {
      tab.click("New game")
      tab.click("Mammoth, with 5 ribs")
    }
    :own_word => start_at(tab, "cat")
  }
}

fn progress(tab: BrowserTab) -> List<Text> { tab.texts(css("h2, .progress, .logbook summary")) }

test "a move is only made in the game that the player could see" {
  set_time_limit(120s)
  move = each(Move.all)
  seen = if move == :take_back { out_of_breath } else { on_the_brink }
  newest = each(
    followed_by(on_the_brink, ["dahlia equinox nutmeg"]),
    followed_by(on_the_brink, ["during echidna nutmeg"]),
    Journal { ..seen, seed: seen.seed + 20 },
    Journal { ..seen, edition: :second },
    Journal { ..seen, own_word: "cat" },
    at_tusk,
  )

  tab = open_game(seen)
  save_game(tab, newest, is_heard: false)
  make(tab, move)
  expect saved(tab) == newest and tab.count(css(".flight:not(.lingering), .cough")) == 0
  expect tab.has_text(css(".toast"), "another tab")

  shown = progress(tab)
  tab.reload()
  expect progress(tab) == shown
}

test "a hint in another tab doesn't stop a move in this one, and is still counted" {
  tab = open_page()
  save_game(tab, Journal { ..at_tusk, hints: 1 }, is_heard: false)
  breathe(tab, "tab undo sofa kit")
  expect saved(tab) == Journal { ..followed_by(at_tusk, ["tab undo sofa kit"]), hints: 1 }
}
