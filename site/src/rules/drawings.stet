// Moves on from a shipment that has been presented to the next one under the same credit.
import time { Date }
import ./dossier { Dossier, Drawing }
import ./examination { clear }
import ./shipment { Shipment }
import ./specs/compliance { complies }
import ./specs/entries { line_on }
import ./specs/form { are_terms_readable }
import ./specs/sums { drawn, shipped }
import ./waivers { declare }

// Whether the documents may have gone to the bank by now, complying or with their discrepancies
// declared. The clerk often comes back only with the next shipment, long after this one's deadline.
pub fn may_close(dossier: Dossier, today: Date) -> Bool {
  claim result
    == (declare(dossier, today) is not none or any day: Date {
      day <= today and complies(dossier, dossier.presentation_day(day))
    })

  if declare(dossier, today) is not none { return true }
  deadline = dossier.deadline() else return false
  clear(dossier, if deadline < today { deadline } else { today }) is not none
}

pub fn start_next(edit dossier: Dossier, drawing_id: Str) {
  // What was just drawn and shipped goes on counting against the credit, exactly once.
  claim drawn(dossier) == drawn(old dossier)
  claim every item in dossier.credit.items { shipped(dossier, item) == shipped(old dossier, item) }
  claim identical(dossier.credit, old dossier.credit)

  // It's added to the earlier shipments as it was, so a blank doesn't become a zero.
  claim dossier.earlier.last() is some(added)
    and identical(dossier.earlier, old dossier.earlier + [added])
    and added.amount == old dossier.shipment.total
    and every item in dossier.credit.items {
      added.quantities.get(item.id) == some(line_on(old dossier, :invoice, item.id).quantity)
    }

  // No paper, decision, waiver or mark is carried over, and no unreadable term of the credit is
  // forgotten.
  claim dossier.shipment == Shipment {}
  claim if are_terms_readable(dossier) { are_terms_readable(old dossier) }

  presented = replace(edit dossier.shipment, Shipment {})
  dossier.unreadable.retain((field, _) => field.place() is :credit | :earlier)
  dossier.earlier.push(Drawing {
    id: drawing_id,
    reference: presented.document(:invoice).number,
    shipped_on: presented.shipped_on,
    amount: presented.total,
    quantities: Map.of(dossier.credit.items, item => (item.id, presented.invoiced(item.id))),
  })
}
