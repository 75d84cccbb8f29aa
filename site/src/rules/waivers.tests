import ./choices
import ./differences
import ./helpers { bulk, day, january_8, late_sample, on_waiver_route, tick }
import ./sample
import ./terms { Kind }
import ./amendment
import ./drawings

fn listed(dossier: Dossier) -> List<Discrepancy> {
  declare(dossier, january_8)?.discrepancies else panic("there's no presentation")
}

fn waived(dossier: Dossier) -> List<Bool> { listed(dossier).map(one => is_waived(dossier, one)) }

fn all_ticked(take dossier: Dossier) -> Dossier {
  var ticked = on_waiver_route(dossier)
  tick(edit ticked, listed(ticked))
  ticked
}

test "discrepancies are declared only on the waiver route, once the clerk's part is done" {
  expect listed(on_waiver_route(late_sample(january_8))).size == 2
  expect declare(late_sample(january_8), january_8) is none
  expect declare(on_waiver_route(sample.flawed(january_8)), january_8) is none
  expect declare(on_waiver_route(sample.compliant(january_8)), january_8) is none
}

test "nothing is declared while a unit is to be amended" {
  var dossier = on_waiver_route(bulk(january_8, 100, "CTNS"))
  dossier.credit.items[0].unit = "MT"
  choices.decide(edit dossier, differences.find_all(dossier)[0], :amend)
  expect examine(dossier, january_8).all(found => found.remedy == :amend)
  expect declare(dossier, january_8) is none
}

test "a tick lapses with its own facts, and with no others" {
  (change, expected) = each(
    ("latest", [false, true]),
    ("shipped", [false, true]),
    ("ordered", [true, false]),
    ("tolerance", [true, false]),
    ("earlier", [true, false]),
    ("number", [false, false]),
    ("total", [false, false]),
    ("currency", [false, false]),
    ("others", [true, true]),
  )
  var dossier = all_ticked(late_sample(january_8))
  match change {
    "latest" => dossier.credit.latest_shipment = day("2027-01-01")
    "shipped" => dossier.shipment.shipped_on = day("2027-01-01")
    "ordered" => dossier.credit.items[0].quantity = 10_100
    "tolerance" => dossier.credit.quantity_tolerance.plus = 6
    "earlier" => dossier.earlier[0].quantities["panels"] = 5_900
    "number" => dossier.shipment.document_to_edit(:invoice).number = "BW-1153"
    "total" => (dossier.shipment.deduction, dossier.shipment.total) = (70, 81_500)
    "currency" => {
      dossier.credit.terms[:currency] = "EUR"
      for kind in Kind.all {
        dossier.shipment.document_to_edit(kind).terms[:currency] = "EUR"
      }
    }
    else => {
      dossier.credit.items.reverse()
      dossier.credit.expiry = day("2027-02-15")
      dossier.shipment.planned_day = day("2027-01-20")
      dossier.shipment.document_to_edit(:bill_of_lading).number = "OTHER"
    }
  }

  expect waived(dossier) == expected
}

test "a wording's tick lapses when another document turns out to have it" {
  var entered = sample.compliant(january_8)
  entered.credit.terms[:discharge_port] = "BREMERHAVEN, GERMANY"
  entered.shipment.document_to_edit(:origin).terms[:discharge_port] = ""
  var dossier = all_ticked(entered)
  expect waived(dossier) == [true]
  dossier.shipment.document_to_edit(:origin).terms[:discharge_port] = "HAMBURG, GERMANY"
  expect waived(dossier) == [false]
}

fn ticked_for_february() -> Dossier {
  var dossier = sample.compliant(january_8)
  dossier.shipment.planned_day = day("2027-02-02")
  all_ticked(dossier)
}

test "a waiver of expiry or lateness covers its day and earlier ones, under the same terms" {
  var dossier = ticked_for_february()
  expect waived(dossier) == [true, true]
  dossier.shipment.planned_day = day("2027-02-03")
  expect waived(dossier) == [false, false]
  dossier.shipment.planned_day = day("2027-02-01")
  expect waived(dossier) == [true, true]
  dossier.credit.expiry = day("2027-01-31")
  expect waived(dossier) == [false, true]
  dossier.credit.period = 22
  expect waived(dossier) == [false, false]
  dossier.credit.period = 21
  dossier.shipment.shipped_on = day("2027-01-03")
  expect waived(dossier) == [false, false]
}

test "unticking takes away a tick that was made for a later day" {
  var dossier = ticked_for_february()
  dossier.shipment.planned_day = day("2027-02-01")
  tick(edit dossier, listed(dossier), is_ticked: false)
  expect waived(dossier) == [false, false]
}

test "neither the route nor any tick changes a finding or a request" (waivers: List<Waiver>) {
  plain = late_sample(january_8)
  var dossier = all_ticked(plain)
  dossier.shipment.waivers += waivers
  expect examine(dossier, january_8) == examine(plain, january_8)
  expect amendment.changes_needed(dossier, january_8) == amendment.changes_needed(plain, january_8)
  expect examination.clear(dossier, january_8) is none
}

test "no tick carries over, even to a shipment with the same facts" {
  var dossier = all_ticked(late_sample(january_8))
  late = listed(dossier)[0]
  drawings.start_next(edit dossier, "second")
  expect dossier.shipment.letter_route == :amendment
  dossier.shipment.document_to_edit(:invoice).number = "BW-1152"
  dossier.shipment.total = 81_570
  expect not is_waived(dossier, late)
}
