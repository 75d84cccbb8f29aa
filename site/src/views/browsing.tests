// What the page tests share.
import json
import test_tabs { BrowserTab, css, open_tab, role }
import ../rules/dossier { Dossier }
import ../rules/helpers { day }

// A test's clock starts on this day. The sample was then shipped on 23 February, so its deadline is
// 16 March, and its credit expires on the 23rd.
pub const today = day("2027-03-01")

pub fn save(tab: BrowserTab, id: Str, dossier: Dossier) {
  tab.store_file("credits/{id}", json.encode(dossier).bytes)
}

pub fn stored(tab: BrowserTab) -> Dossier {
  file = tab.stored_file("credits/saved") else panic("it's saved")
  Dossier.from_file(file.body.utf8_lossy()) else panic("it's a dossier")
}

pub fn open_saved(dossier: Dossier, step: Str) -> BrowserTab {
  tab = open_tab("/")
  save(tab, "saved", dossier)
  tab.visit("/?credit=saved&step={step}")
  tab
}

pub fn show_step(tab: BrowserTab, label: Str) {
  tab.click(css(".steps [role=tab]", showing: label))
}

pub fn show_letter(tab: BrowserTab, title: Str) {
  tab.click(role(:tab, title))
  expect tab.texts(css(".letter h2")) == [title]
}

pub fn stamp(tab: BrowserTab) -> Text { tab.texts(css(".stamp")).join("").lower_ascii() }
