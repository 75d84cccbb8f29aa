import test_tabs { BrowserTab, css, in_row, role }
import ../rules/credit { Copies, Enclosure }
import ../rules/sample
import ./browsing { open_saved, show_step, stamp, today }

with test_tabs

test "a difference is marked as it's typed, even a single space" {
  tab = open_saved(sample.compliant(today), "documents")
  expect tab.count(css("mark")) == 0
  tab.type("Port of discharge", "BREMEN, GERMANY")
  expect tab.texts(css(".expected mark")) == ["HAMBURG"]
  expect tab.texts(css(".found mark")) == ["BREMEN"]
  tab.type("Port of discharge", "HAMBURG, GERMANY ")
  expect tab.count(css(".found mark")) == 1
}

test "each document keeps its own entries" {
  tab = open_saved(sample.compliant(today), "documents")
  tab.type("Packages", "1,101")
  tab.type("Gross weight, kg", "heavy")
  tab.click(css("[role=tab]", text: "Bill of lading"))
  expect tab.value("Packages") == "1,100"
  expect tab.value("Gross weight, kg") == "12,460"
  tab.back()
  expect tab.texts(css(".comparison > *"))
    == ["Bill of lading", "1,100", "Commercial invoice", "1,101"]
}

test "a document that's no longer called for loses its tab" {
  tab = open_saved(sample.compliant(today), "documents")
  tab.click(css("[role=tab]", text: "Packing list"))
  tab.click(css("[role=tab]", text: "Credit"))
  tab.click(role(:checkbox, "Packing list"))
  tab.back()
  expect tab.count(css(".sheets [role=tab]")) == 5
  expect tab.value("Number") == "BW-1152"
}

test "other documents and conditions hold things up until they're ticked" {
  tab = open_saved(sample.compliant(today), "credit")
  tab.type("Other conditions", "ALL DOCUMENTS IN ENGLISH")
  tab.click("Documents")
  tab.click(css("[role=tab]", showing: "Others"))
  tab.click("Draft at sight: 2 originals in hand")
  expect tab.texts(css(".note"))
    == ["To enter: Draft at sight", "To enter: Your check of the other conditions"]
  tab.click("The documents meet these conditions")
  tab.click("Draft at sight: 2 originals in hand")
  expect tab.texts(css(".note")) == []
  tab.click("The documents meet these conditions")
  expect tab.texts(css(".note")) == ["To enter: Your check of the other conditions"]
}

fn show_others(tab: BrowserTab) {
  show_step(tab, "Documents")
  tab.click(css("[role=tab]", showing: "Others"))
}

// The sample's draft is ticked just as every earlier release saved a tick.
test "another document's tick lapses when its numbers or its name change" {
  tab = open_saved(sample.compliant(today), "credit")
  expect stamp(tab) == "ready to present"
  tab.type(css("[aria-label='Draft at sight'] .pair > :first-child input"), "3")
  show_others(tab)
  expect not tab.is_checked("Draft at sight: 3 originals in hand")
  expect tab.texts(css(".note")) == ["To enter: Draft at sight"]

  tab.click("Draft at sight: 3 originals in hand")
  expect stamp(tab) == "ready to present"
  show_step(tab, "Letter")
  expect tab.texts(css(".letter td"))[20..] == ["Draft at sight", "", "3", "0"]

  show_step(tab, "Credit")
  tab.type("Other document", "Inspection certificate")
  show_others(tab)
  expect not tab.is_checked("Inspection certificate: 3 originals in hand")
  expect stamp(tab) == "incomplete"
}

test "whichever field of another document is changed, its tick goes and no other does" {
  set_time_limit(120s)
  var dossier = sample.compliant(today)
  report = Enclosure { id: "report", name: "Report", required: Copies { originals: 1, copies: 2 } }
  dossier.credit.enclosures.push(report)
  dossier.shipment.enclosures_in_hand.push(report.id)
  tab = open_saved(dossier, "credit")

  // A field that's added later has to be added here too.
  fields = ["textarea", ".pair > :nth-child(1) input", ".pair > :nth-child(2) input"]
  expect tab.count(css("[aria-label=Report] :is(input, textarea)")) == fields.size
  tab.paste(css("[aria-label=Report] {each(fields)}"), each("7", "x"))
  tab.reload()
  show_others(tab)
  expect tab.texts(css("label:has(:checked)")) == ["Draft at sight: 2 originals in hand"]
}
