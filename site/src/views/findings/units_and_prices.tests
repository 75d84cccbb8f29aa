// When a unit or the currency may be amended, and a price that depends on them.
import test_tabs { css }
import ../../rules/dossier { Dossier }
import ../../rules/sample
import ../../rules/shipment { Decision }
import ../../rules/terms { Kind }
import ../browsing { open_saved, show_step, today }
import ./choosing { amend_button, choices_on, expect_no_request, with_amendment_chosen }

with test_tabs

// Item 1 is 100 MT, of which 60 went earlier, and every document says 40,000 KGS.
fn in_kilograms() -> Dossier {
  var dossier = sample.compliant(today)
  edit item = dossier.credit.items[0]
  (item.quantity, item.unit, item.price) = (100, "MT", 1_240)
  dossier.earlier[0].quantities["panels"] = 60
  for kind in Kind.all {
    edit line = dossier.shipment.line_to_edit(kind, "panels")
    (line.quantity, line.unit) = (40_000, "KGS")
  }

  dossier.shipment.line_to_edit(:invoice, "panels").price = 1.24
  dossier
}

test "a unit can't be amended after an earlier shipment, even by a choice that's already saved" {
  var dossier = in_kilograms()
  if each(true, false) {
    dossier.shipment.decisions = [
      Decision { subject: :unit("panels"), expected: "MT", found: "KGS", choice: :amend },
    ]
  }

  tab = open_saved(dossier, "letter")
  expect tab.texts(css(".letter li strong")) == []
  expect tab.is_visible("There's no letter yet")
  show_step(tab, "Check")
  on_the_unit = tab.texts(css("article", showing: "Unit of item 1 differs"))
  expect on_the_unit.size == 5
  for finding in on_the_unit {
    expect not finding.contains("Ask the buyer to amend")
    expect finding.contains("earlier shipments are counted in the credit's unit")
  }
}

test "the currency can be amended only without an earlier shipment, and the finding explains" {
  tab = open_saved(sample.compliant(today), "credit")
  tab.type("Currency", "EUR")
  show_step(tab, "Check")
  expect tab.count(amend_button) == 0
  expect tab.count(css("article"), showing: "are counted in the credit's currency") == 2

  show_step(tab, "Earlier shipments")
  tab.click("Remove shipment 1")
  tab.click("Remove")
  show_step(tab, "Check")
  expect tab.count(amend_button) == 2
  expect tab.count(css("article"), showing: "no figure is converted") == 2
}

test "a price per kilogram can't be asked for per ton, even by a choice that's already saved" {
  var dossier = in_kilograms()
  if each(false, true) { dossier = with_amendment_chosen(dossier, :price("panels")) }
  tab = open_saved(dossier, "check")
  expect choices_on(tab, "Unit price of item 1 differs") == []
  expect tab.has_text(
    css("article", showing: "Unit price of item 1 differs"),
    "Amending it isn't offered while the invoice's unit is still to correct",
  )
  expect_no_request(tab)
}

// The invoice asks 11.50 for a panel, and the credit gives 12.40.
fn with_cheaper_panels() -> Dossier {
  var dossier = sample.compliant(today)
  dossier.shipment.line_to_edit(:invoice, "panels").price = 11.5
  dossier.shipment.total = 68_050
  dossier
}

test "a price can be amended once the invoice's currency is right" {
  set_time_limit(120s)
  var dossier = with_cheaper_panels()
  dossier.shipment.document_to_edit(:invoice).terms[:currency] = "EUR"
  tab = open_saved(dossier, "check")
  expect tab.count(amend_button) == 0
  expect tab.has_text(
    css("article", showing: "Unit price of item 1 differs"),
    "Amending it isn't offered while the invoice's currency is still to correct",
  )

  show_step(tab, "Documents")
  tab.type("Currency", "USD")
  show_step(tab, "Check")
  tab.click(amend_button)
  tab.click("See the amendment request")
  expect tab.texts(css(".letter li strong")) == ["USD 11.50"]
}

test "a unit that's only spaced differently gets a warning, and doesn't hold up its price" {
  var dossier = with_cheaper_panels()
  dossier.credit.items[0].unit = "M3"
  for kind in Kind.all {
    dossier.shipment.line_to_edit(kind, "panels").unit = if kind == :invoice { "M 3" } else { "M3" }
  }

  tab = open_saved(dossier, "check")
  expect tab.texts(css("article > p"))[0]
    == "A number is spaced differently. Present this only if it's the same number. Amending it "
      + "isn't offered, since the earlier shipments are counted in the credit's unit."
  expect choices_on(tab, "Unit of item 1 differs") == ["Correct the document", "Present as it is"]
  expect choices_on(tab, "Unit price of item 1 differs")
    == ["Correct the document", "Ask the buyer to amend"]
}

test "a price can be amended once the invoice's currency is to be amended too" {
  var dossier = Dossier { ..with_cheaper_panels(), earlier: [] }
  for kind in [Kind.invoice, Kind.insurance] {
    dossier.shipment.document_to_edit(kind).terms[:currency] = "EUR"
  }

  tab = open_saved(dossier, "check")
  expect choices_on(tab, "Unit price of item 1 differs") == []
  tab.click(css("article:first-of-type button", text: "Ask the buyer to amend"))
  expect tab.texts(css(".tone-amend h3")) == ["Currency differs", "Currency differs"]
  expect choices_on(tab, "Unit price of item 1 differs")
    == ["Correct the document", "Ask the buyer to amend"]
}
