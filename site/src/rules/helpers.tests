import time { Date }
import ./credit { Item, StatedTolerance }
import ./discrepancy { Discrepancy }
import ./dossier { Dossier, Drawing }
import ./figures { Figure }
import ./finding { Finding, Remedy }
import ./presenting
import ./sample
import ./shipment { Line }
import ./terms { Kind }
import ./totals
import ./waivers

pub fn day(text: Str) -> Date { Date.parse(text) else panic("that isn't a date") }

// The day that the tests of the rules take for today. The sample was then shipped on 2 January, and
// its credit expires on the 30th. The page tests have a clock, and go by `browsing.today`.
pub const january_8 = day("2027-01-08")

pub fn outline(findings: [Finding]) -> List<(Remedy, Text)> {
  findings.map(found => (found.remedy, found.title))
}

// The sample with the clerk's own two mistakes put right, which leaves two for the buyer.
pub fn late_sample(on: Date) -> Dossier {
  var dossier = sample.flawed(on)
  dossier.shipment.line_to_edit(:invoice, "panels").description =
    dossier.credit.items[0].description
  dossier.shipment.insured = 89_727
  dossier
}

// The sample has shipped 6,000 of at most 10,500 panels, and drawn 99,600 of at most 196,350.
pub fn shipping(panels: Figure, downlights: Figure, total: Figure) -> Dossier {
  var dossier = sample.compliant(january_8)
  for kind in Kind.all {
    dossier.shipment.line_to_edit(kind, "panels").quantity = panels
    dossier.shipment.line_to_edit(kind, "downlights").quantity = downlights
  }

  dossier.shipment.total = total
  dossier
}

// The clean sample, with these descriptions of item 1.
pub fn describing(on: Date, in_credit: Str, on_invoice: Str, on_others: Str) -> Dossier {
  var dossier = sample.compliant(on)
  dossier.credit.items[0].description = in_credit
  for kind in Kind.all {
    dossier.shipment.line_to_edit(kind, "panels").description = if kind == :invoice {
      on_invoice
    } else {
      on_others
    }
  }

  dossier
}

pub fn on_waiver_route(take dossier: Dossier) -> Dossier {
  dossier.shipment.letter_route = :waiver
  dossier
}

// Ticks each of these as waived by the buyer, or takes its tick away.
pub fn tick(edit dossier: Dossier, discrepancies: [Discrepancy], is_ticked: Bool = true) {
  for one in discrepancies {
    waivers.set_waived(edit dossier, waivers.waiver_for(dossier, one), is_ticked)
  }
}

pub fn presented(take dossier: Dossier, on: Date) -> Dossier {
  presenting.mark(edit dossier, on)
  if not dossier.is_presented() { panic("there's no letter for the bank on that day") }
  dossier
}

// A credit for 100 units at USD 800 in one shipment, with no tolerance stated and no insurance.
// Every document shows the quantity that was shipped.
pub fn bulk(on: Date, shipped: Figure, unit: Str) -> Dossier {
  var dossier = Dossier { ..sample.compliant(on), earlier: [] }
  edit credit = dossier.credit
  credit.items = [Item { id: "resin", description: "RESIN", quantity: 100, unit, price: 800 }]
  credit.amount = 80_000
  credit.amount_tolerance = StatedTolerance {}
  credit.quantity_tolerance = StatedTolerance {}
  credit.allows_partial = false
  _ = credit.required.swap_remove(:insurance)

  for _, edit document in dossier.shipment.documents {
    document.lines["resin"] = Line { description: "RESIN", quantity: shipped, unit, price: 800 }
  }

  dossier.shipment.total = figures.line_value(shipped, 800)
  dossier
}

// A mistake on paper or in the form, which changes nothing about what was shipped.
pub type Slip =
  | quantity(Kind, u16)
  | carried_quantity(u16)
  | price(u16)
  | total(u32)
  | unit(factor: u8)
  | currency(rate: u8)
  | listed_twice

// The dossier has to be from `bulk`.
pub fn make_slip(edit dossier: Dossier, slip: Slip) {
  var line = dossier.shipment.document(:invoice).line("resin")
  (quantity, price) = (line.quantity else panic("it's bulk"), line.price else panic("it's bulk"))
  match slip {
    :quantity(kind, typed) => {
      dossier.shipment.line_to_edit(kind, "resin").quantity = figures.Number(typed)
      return
    }
    :total(typed) => {
      dossier.shipment.total = figures.Number(typed)
      return
    }
    :listed_twice => {
      var again = Drawing { id: "again", reference: "BW-1152", amount: dossier.shipment.total }
      again.quantities["resin"] = quantity
      dossier.earlier.push(again)
    }
    :carried_quantity(typed) => line.quantity = figures.Number(typed)
    :price(typed) => line.price = figures.Number(typed)
    :unit(factor) => {
      line = Line { ..line, unit: "BAGS", quantity: quantity * Int(factor) }
      for kind in Kind.all {
        dossier.shipment.document_to_edit(kind).lines["resin"] = line
      }
    }
    :currency(rate) => {
      dossier.credit.items[0].price = none
      dossier.shipment.document_to_edit(:invoice).terms[:currency] = "CNY"
      line.price = price * Int(rate)
    }
  }

  // The rest are carried through to the invoice's total.
  dossier.shipment.document_to_edit(:invoice).lines["resin"] = line
  dossier.shipment.total = totals.invoice_sum(dossier) else panic("the invoice is complete")
}
