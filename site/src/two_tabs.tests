// A tab may not have heard what another has saved, if it was frozen or the save was a moment ago.
import json
import test_tabs { BrowserTab, css }
import ./helpers { words }
import ./journal { Journal }
import ./player { breathe, message, open_page, saved_key }

with test_tabs

fn elephant(exhales: [Str]) -> Journal {
  Journal { breed: :elephant, seed: 0, exhales: exhales.map(ribs => words(ribs)) }
}

fn save_unheard(tab: BrowserTab, journal: Journal) {
  tab.store(:local, saved_key, json.encode(journal), is_heard: false)
}

test "a breath for a chest that another tab has already breathed isn't said to be taken" {
  tab = open_page()
  save_unheard(tab, elephant(["tab urge suds kit"]))
  breathe(tab, "tab undo sofa kit")
  expect tab.texts(css("h2 b")) == ["BEST"]
  expect not message(tab).contains("She breathes out")
}
