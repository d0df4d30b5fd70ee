// What the bench keeps, and for how long.
import test_tabs { BrowserTab, css }
import ../journal { Journal }
import ../test_helpers/browser_saves { bench_key, save_game }
import ../test_helpers/games { followed_by, on_the_brink, out_of_breath }
import ../test_helpers/player { breathe, open_game, open_page, type_ribs }
import ../test_helpers/screen { message, on_bench }

with test_tabs

test "the ribs on the bench outlast a reload" {
  tab = open_page()
  type_ribs(tab, "tab undo so")
  tab.reload()
  expect on_bench(tab) == "tab,undo,so,"
}

test "a hint in another tab doesn't empty the bench in this one" {
  (tab, other) = (open_page(), open_page())
  type_ribs(tab, "two urge sofa")
  other.click("Hint")
  expect on_bench(tab).contains(",urge,sofa,")
}

type Filling = typed | picked | hinted | coughed | taken_back

fn open_filled(filling: Filling) -> BrowserTab {
  tab = open_game(if filling == :taken_back { out_of_breath } else { on_the_brink })
  match filling {
    :typed => type_ribs(tab, "dah wrong native")
    :picked => tab.click("danger, for rib 1")
    :hinted => tab.click("Hint")
    :coughed => breathe(tab, "dahlia equinox nutmeg")
    :taken_back => tab.click("Take that breath back")
  }

  tab
}

type Interruption = reload | reopening | hint_elsewhere | cough_elsewhere | canceled_new_game

// Returns the tab in which the player carries on.
fn interrupt(tab: BrowserTab, interruption: Interruption) -> BrowserTab {
  match interruption {
    :reload => tab.reload()
    :reopening => {
      tab.close()
      return open_page()
    }
    :hint_elsewhere => save_game(tab, Journal { ..on_the_brink, hints: 9 })
    :cough_elsewhere => save_game(tab, followed_by(on_the_brink, ["danger equinox nutmeg"]))
    :canceled_new_game => {
      tab.click("New game")
      tab.click("Cancel")
    }
  }

  tab
}

test "however ribs came to the bench, they stay for as long as the chest does" {
  set_time_limit(120s)
  tab = open_filled(each(Filling.all))
  before = on_bench(tab)
  expect not before.starts_with(",") and on_bench(interrupt(tab, each(Interruption.all))) == before
}

test "ribs are never carried over to another chest" {
  set_time_limit(120s)
  tab = open_filled(each(Filling.all))
  breathed = followed_by(on_the_brink, ["during echidna nutmeg"])
  save_game(tab, each(breathed, Journal { breed: :calf, seed: 0 }))
  expect on_bench(tab) == ",," and on_bench(interrupt(tab, :reload)) == ",,"
}

test "saved ribs that were damaged or edited leave a bench that works" {
  (saved_ribs, shown) = each(
    (`["tab"]`, "tab,,,"),
    (`["tab", "undo", "sofa", "kit", "extra"]`, "tab,undo,sofa,kit"),
    (`["té"]`, ",,,"),
    (`["tab`, ",,,"),
  )

  tab = open_page()
  tab.store(:local, bench_key, `{"word": "tusk", "ribs": ` + saved_ribs + "}")
  tab.reload()
  expect on_bench(tab) == shown
  breathe(tab, "tab undo sofa kit")
  expect tab.is_visible("1 of 4 in a row")
}

test "a field keeps the first twelve letters of what's pasted" {
  tab = open_page()
  tab.paste("Rib 1", "trumpetingelephants")
  for _ in 0..2 {
    expect tab.value("Rib 1") == "trumpetingel"
    expect message(tab) == "TRUMPETINGEL is too long. Rib 1 needs 3 letters."
    tab.reload()
  }
}

test "a key that's held down doesn't push the message off the desk" {
  tab = open_page()
  tab.type("Rib 1", "t".repeat(60))
  expect tab.has_text(css(".message"), "is too long")
  expect not tab.overflows_horizontally(css(".desk"))
}

test "whatever is pasted, the message fits the narrowest phone, and little is saved" {
  set_time_limit(120s)
  tab = open_page()
  tab.resize(320, 568)
  for letter in ["w", "W-", "mé "] {
    for count in [3, 12, 20, 40, 5000] {
      tab.type("Rib 1", "t")
      tab.paste("Rib 1", letter.repeat(count))
      expect tab.has_text(css(".message"), "is too long")
      expect not tab.overflows_horizontally(css(".desk, .message"))
      expect (tab.stored(:local, bench_key) else panic("It's saved.")).size < 200
    }
  }
}
