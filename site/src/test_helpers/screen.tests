// Reading back what the page shows.
import test_tabs { BrowserTab, css }
import time { Date }

// The word that she's about to breathe in.
pub fn word(tab: BrowserTab) -> Text { tab.texts(css(".need b")).join("") }

// The length that the chest asks of each rib, as in "3443".
pub fn lengths(tab: BrowserTab) -> Text {
  tab.texts(css(".need small")).join("").replace(" letters", "")
}

pub fn chest_and_baskets(tab: BrowserTab) -> List<Text> {
  tab.texts(css(".need, .choice, .progress"))
}

// What's in each field, as in "tab,undo,,".
pub fn on_bench(tab: BrowserTab) -> Text {
  List.filled_by(tab.count(css(".place")), place => tab.value("Rib {place + 1}")).join(",")
}

// The last letters that the bench shows, with a dash for each that's missing.
pub fn endings(tab: BrowserTab) -> Text {
  tab.texts(css(".ending")).map(letter => if letter == "" { "-" } else { letter }).join("")
}

// The places that the bench marks as hinted, counting from 1.
pub fn marked(tab: BrowserTab) -> List<Int> {
  [1, 2, 3, 4, 5].filter(place => tab.count(css(".place:nth-child({place}) .bulb")) == 1)
}

// The ribs as the picture spells them, with a dash for each bead that's blank.
pub fn drawn_ribs(tab: BrowserTab) -> Text {
  ribs = List.filled_by(tab.count(css(".current .rib")), place => {
    letters = tab.texts(css(".current .rib:nth-of-type({place + 1}) .bead"))
    letters.map(letter => if letter == "" { "-" } else { letter }).join("")
  })

  ribs.join(" ")
}

pub fn message(tab: BrowserTab) -> Text { tab.texts(css("[role=status].message")).join("") }

// It's none unless the page shows just one score.
pub fn score(tab: BrowserTab) -> Int? {
  [line] = tab.texts(css(".score")) else return none
  (try (try line.strip_prefix("Score: ")).strip_suffix(" of 100")).to_int()
}

// The date that the page names, which is none in the free game.
pub fn date_shown(tab: BrowserTab) -> Date? {
  [line] = tab.texts(css(".playbill .date")) else return none
  Date.parse(try line.strip_prefix("Walk of "))
}

pub fn damage_notices(tab: BrowserTab) -> List<Text> { tab.texts(css(".damage")) }
