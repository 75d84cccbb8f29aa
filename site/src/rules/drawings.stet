// Moves on from a shipment that has been presented to the next one under the same credit.
import ./dossier { Dossier, Drawing }
import ./shipment { Shipment }
import ./totals { or_zero }

pub fn start_next(edit dossier: Dossier, drawing_id: Str) {
  // The amount that was just drawn goes on counting against the credit, exactly once.
  claim drawn(dossier) == drawn(old dossier)
  claim identical(dossier.credit, old dossier.credit)

  presented = replace(edit dossier.shipment, Shipment {})
  dossier.unreadable.retain((field, _) => field.place() is not :document(_))
  dossier.earlier.push(Drawing {
    id: drawing_id,
    reference: presented.document(:invoice).number,
    shipped_on: presented.shipped_on,
    amount: presented.total,
    quantities: Map.of(dossier.credit.items, item => (item.id, presented.invoiced(item.id))),
  })
}

spec fn drawn(dossier: Dossier) -> Int {
  dossier.earlier.sum(drawing => or_zero(drawing.amount)).units
    + or_zero(dossier.shipment.total).units
}
