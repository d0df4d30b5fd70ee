// The steps that the page tests share.
import test_tabs { BrowserTab, css }

pub fn message(tab: BrowserTab) -> Text { tab.texts(css("[role=status].message")).join("") }

// The last letters that the bench shows, with a dash for each that's missing.
pub fn endings(tab: BrowserTab) -> Text {
  tab.texts(css(".ending")).map(letter => if letter == "" { "-" } else { letter }).join("")
}

pub fn type_ribs(tab: BrowserTab, ribs: Str) {
  for place, rib in ribs.words().list() { tab.type("Rib {place + 1}", rib) }
}

pub fn breathe(tab: BrowserTab, ribs: Str) {
  type_ribs(tab, ribs)
  tab.click("Breathe out")
}

// The ribs as the picture spells them, with a dash for each bead that's blank.
pub fn drawn_ribs(tab: BrowserTab) -> Text {
  ribs = List.filled_by(tab.count(css(".ribs .rib")), place => {
    letters = tab.texts(css(".ribs .rib:nth-of-type({place + 1}) .bead"))
    letters.map(letter => if letter == "" { "-" } else { letter }).join("")
  })

  ribs.join(" ")
}
