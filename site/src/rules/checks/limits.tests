import ../choices
import ../differences
import ../credit { StatedTolerance }
import ../dossier { Drawing }
import ../examination { examine }
import ../helpers { Slip, bulk, january_8, make_slip, outline, shipping }

test "the last piece and the last cent of the tolerance may be used" {
  expect check(shipping(4_500, 13_000, 96_750)) == []
}

test "one more piece needs both limits raised" {
  found = check(shipping(4_501, 13_000, 96_762.4))
  expect found.filter_map(one => one.change) == [:quantity("panels", 10_501), :amount(196_362.4)]
  expect found[0].detail
    == "6,000 PCS earlier and 4,501 PCS now make 10,501 PCS, which is 1 PCS over the limit of 10,500 PCS."
}

test "an extra zero on the invoice alone is the clerk's to fix" {
  var dossier = shipping(4_000, 7_000, 518_050)
  dossier.shipment.line_to_edit(:invoice, "panels").quantity = 40_000
  expect outline(check(dossier))
    == [(:correct, "Too much shipped of item 1"), (:correct, "Credit overdrawn")]
}

test "a higher price overdraws the credit for good only if it was agreed" {
  var dossier = shipping(4_000, 7_000, 102_050)
  dossier.shipment.line_to_edit(:invoice, "panels").price = 20
  expect outline(check(dossier)) == [(:correct, "Credit overdrawn")]
  choices.decide(edit dossier, differences.find_all(dossier)[0], :amend)
  expect outline(check(dossier)) == [(:amend, "Credit overdrawn")]
}

test "with partial shipments prohibited, a second one is refused even if it completes the order" {
  var dossier = shipping(4_000, 12_000, 87_400)
  dossier.credit.allows_partial = false
  expect outline(check(dossier)) == [(:amend, "Partial shipment prohibited")]
}

test "with partial shipments prohibited, the only one has to reach the tolerance" {
  var dossier = shipping(9_499, 21_000, 183_937.6)
  dossier.credit.allows_partial = false
  dossier.earlier.clear()
  expect outline(check(dossier)) == [(:amend, "Too little shipped of item 1")]
  expect check(dossier)[0].change == :allow_partial
}

test "goods that are weighed or measured may be 5% short, however the unit is spelled" {
  unit = each("MT", "M/T", "M.T.", "METRIC TON", "TON", "KILOS", "METER", "SQ.M")
  expect examine(bulk(january_8, 98, unit), january_8) == []
  expect examine(bulk(january_8, 95, unit), january_8) == []
  short = check(bulk(january_8, 94.9, unit))[0]
  expect short.title == "Too little shipped of item 1"
  expect short.detail.ends_with("the least allowed is 95 {unit}.")
}

test "a finding says when it took a unit as counted" {
  expect check(bulk(january_8, 98, "CTNS")).map(found => (found.title, found.detail)) == [
    (
      "Too little shipped of item 1",
      "This shipment is 98 CTNS. With partial shipments prohibited, the least allowed is 100 CTNS. "
        + "CTNS was taken as counted, so there's no tolerance.",
    ),
  ]
  expect check(bulk(january_8, 101, "CTNS"))[0].detail.contains("CTNS was taken as counted")
  expect check(bulk(january_8, 101, " "))[0].detail.contains("A blank unit was taken as counted")
  expect not check(bulk(january_8, 106, "M/T"))[0].detail.contains("counted")
}

test "a stated tolerance applies to counted goods, and then the unit doesn't matter" {
  var dossier = bulk(january_8, 98, "CTNS")
  dossier.credit.quantity_tolerance = StatedTolerance { plus: 5, minus: 5 }
  expect examine(dossier, january_8) == []
  dossier.credit.quantity_tolerance = StatedTolerance { plus: 0 }
  expect check(dossier)[0].detail.ends_with("the least allowed is 100 CTNS.")
}

test "a limit isn't the buyer's while one document is over it and another falls short" {
  (invoiced, packed, quantity, amount) = each(
    (1_000, 90, "Too much shipped of item 1", "Credit overdrawn"),
    (10, 110, "Too little shipped of item 1", "Credit underdrawn"),
  )
  var dossier = bulk(january_8, Number(invoiced), "CTNS")
  dossier.shipment.line_to_edit(:packing_list, "resin").quantity = Number(packed)
  expect outline(check(dossier)) == [(:correct, quantity), (:correct, amount)]
}

test "an invoice in kilograms isn't taken for as many tons" {
  var dossier = bulk(january_8, 100_000, "KGS")
  dossier.credit.items[0].unit = "MT"
  dossier.shipment.line_to_edit(:invoice, "resin").price = 0.8
  dossier.shipment.total = 80_000
  expect outline(check(dossier)) == [(:correct, "Too much shipped of item 1")]
}

test "an invoice in yuan overdraws the credit for good only if that currency was agreed" {
  var dossier = bulk(january_8, 100, "MT")
  dossier.credit.items[0].price = none
  dossier.shipment.document_to_edit(:invoice).terms[:currency] = "CNY"
  dossier.shipment.line_to_edit(:invoice, "resin").price = 5_800
  dossier.shipment.total = 580_000
  expect outline(check(dossier)) == [(:correct, "Credit overdrawn")]
  choices.decide(edit dossier, differences.find_all(dossier)[0], :amend)
  expect outline(check(dossier)) == [(:amend, "Credit overdrawn")]
}

test "an invoice that's also among the earlier shipments asks nothing of the buyer" {
  var dossier = bulk(january_8, 100, "MT")
  var again = Drawing { id: "again", reference: "bw-1152 ", amount: 80_000 }
  again.quantities["resin"] = 100
  dossier.earlier.push(again)
  expect outline(check(dossier)) == [
    (:correct, "Too much shipped of item 1"),
    (:correct, "Credit overdrawn"),
    (:correct, "Partial shipment prohibited"),
  ]
}

test "a unit that's only spelled another way leaves a limit with the buyer" {
  var dossier = shipping(4_501, 7_000, 77_862.4)
  dossier.shipment.line_to_edit(:invoice, "panels").unit = each("pcs.", "PIECES")
  expect outline(check(dossier)) == [(:amend, "Too much shipped of item 1")]
}

test "no slip of the clerk's sends a shipment that's within its limits to the buyer" (slip: Slip) {
  var dossier = bulk(january_8, 100, each("MT", "CTNS"))
  dossier.credit.allows_partial = each(false, true)
  make_slip(edit dossier, slip)
  expect examine(dossier, january_8).filter_map(found => found.change) == []
}
