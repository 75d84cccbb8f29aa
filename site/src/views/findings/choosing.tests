// What the page tests share about the choices on a finding.
import test_tabs { BrowserTab, css }
import ../../rules/choices
import ../../rules/differences
import ../../rules/dossier { Dossier }
import ../../rules/shipment { Choice }
import ../../rules/terms { Subject }
import ../browsing { show_step, stamp }

pub const amend_button = css("button", text: "Ask the buyer to amend")

pub fn choices_on(tab: BrowserTab, title: Str) -> List<Text> {
  at = tab.texts(css("article h3")).find(title) else panic("there's no such finding")
  text = tab.texts(css("article"))[at]
  Choice.all.map(choice => Text(choice.label)).filter(label => text.contains(label))
}

// It uses the keyboard, since a second click in the same spot would be taken for a double click.
pub fn keep_all_that_may_be(tab: BrowserTab) {
  for at in reverse 1..=tab.count(css(".findings:first-child article")) {
    button =
      css(".findings:not(.tone-keep) article:nth-of-type({at}) button", text: "Present as it is")
    if tab.count(button) == 1 { tab.press_in(button, "enter") }
  }

  expect tab.count(css("[aria-pressed=false]", text: "Present as it is")) == 0
}

pub fn expect_no_request(tab: BrowserTab) {
  expect stamp(tab) == "needs correction"
  show_step(tab, "Letter")
  expect tab.is_visible("There's no letter yet")
}

// As an earlier release would have saved it.
pub fn with_amendment_chosen(take dossier: Dossier, subject: Subject) -> Dossier {
  for one in differences.find_all(dossier).filter(one => one.subject == subject) {
    choices.decide(edit dossier, one, :amend)
  }

  dossier
}
