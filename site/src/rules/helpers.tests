import time { Date }
import ./credit { Item, StatedTolerance }
import ./dossier { Dossier }
import ./figures { Figure }
import ./finding { Finding, Remedy }
import ./sample
import ./shipment { Line }

pub fn day(text: Str) -> Date { Date.parse(text) else panic("that isn't a date") }

// On this day the sample was shipped on 2 January, and its credit expires on the 30th.
pub const today = day("2027-01-08")

pub fn outline(findings: [Finding]) -> List<(Remedy, Text)> {
  findings.map(found => (found.remedy, found.title))
}

// A credit for 100 units at USD 800 in one shipment, with no tolerance stated and no insurance.
// Every document shows the quantity that was shipped.
pub fn bulk(on: Date, shipped: Figure, unit: Str) -> Dossier {
  var dossier = Dossier { ..sample.compliant(on), earlier: [] }
  edit credit = dossier.credit
  credit.items = [Item { id: "resin", description: "RESIN", quantity: 100, unit, price: 800 }]
  credit.amount = 80_000
  credit.amount_tolerance = StatedTolerance {}
  credit.quantity_tolerance = StatedTolerance {}
  credit.allows_partial = false
  _ = credit.required.swap_remove(:insurance)

  for _, edit document in dossier.shipment.documents {
    document.lines["resin"] = Line { description: "RESIN", quantity: shipped, unit, price: 800 }
  }

  dossier.shipment.total = figures.line_value(shipped, 800)
  dossier
}
