import ./helpers { day, january_8, late_sample, on_waiver_route, presented, tick }
import ./letters { Letter }
import ./sample

fn bank_letter(dossier: Dossier, on: Date) -> Letter? {
  if clear(dossier, on) is some(cleared) { return letters.cover_schedule(cleared) }
  letters.presentation(try declare(dossier, on))
}

// The sample on the waiver route, with a tick on each discrepancy that it has on that day.
fn ticked_sample(is_late: Bool, on: Date) -> Dossier {
  var dossier =
    on_waiver_route(if is_late { late_sample(january_8) } else { sample.compliant(january_8) })
  tick(edit dossier, declare(dossier, on)?.discrepancies else [])
  dossier
}

test "papers can be marked just while the bank's letter is dated today" {
  expect may_mark(sample.compliant(january_8), january_8)
  expect may_mark(on_waiver_route(late_sample(january_8)), january_8)
  expect not may_mark(late_sample(january_8), january_8)
  expect not may_mark(sample.flawed(january_8), january_8)
  expect not may_mark(on_waiver_route(sample.flawed(january_8)), january_8)
  expect not may_mark(Dossier {}, january_8)

  // The deadline is 23 January.
  expect may_mark(sample.compliant(january_8), day("2027-01-23"))
  expect not may_mark(sample.compliant(january_8), day("2027-01-24"))

  // The goods go on board on 2 January.
  expect bank_letter(sample.compliant(january_8), day("2027-01-01"))?.date == day("2027-01-02")
  expect not may_mark(sample.compliant(january_8), day("2027-01-01"))
}

test "a second mark doesn't move the day" {
  var dossier = presented(sample.compliant(january_8), january_8)
  mark(edit dossier, day("2027-01-09"))
  expect dossier.shipment.presented_on == january_8
}

// The days run from well within the deadline to after the expiry.
type Delay = Int where 0 <= it <= 30

test "presented papers keep their findings, ticks and letter on any other day" (
  is_late: Bool,
  delay: Delay,
  other_day: Date,
) {
  on = january_8.plus_days(delay) else panic("that's this year")
  before = ticked_sample(is_late, on)
  after = presented(before, on)
  expect examine(after, other_day) == examine(before, on)
  expect bank_letter(before, on)?.date == on
  expect bank_letter(after, other_day) == bank_letter(before, on)
  expect may_close(after, other_day)
}

test "taking the mark off leaves the dossier as it was" {
  before = ticked_sample(each(false, true), january_8)
  var dossier = presented(before, january_8)
  unmark(edit dossier)
  expect dossier == before
}
