import ./helpers { day }

test "the period sets the deadline when it ends first" {
  expect last_day(day("2027-03-31"), day("2027-02-20"), 21) == day("2027-03-13")
  expect last_day(day("2028-03-31"), day("2028-02-20"), 21) == day("2028-03-12")
}

test "the expiry sets the deadline when it comes first, even before the shipment" {
  expect last_day(day("2027-03-01"), day("2027-02-20"), 21) == day("2027-03-01")
  expect last_day(day("2027-02-01"), day("2027-02-20"), 21) == day("2027-02-01")
}

test "a tie, no period at all and the end of the calendar" {
  expect last_day(day("2027-03-13"), day("2027-02-20"), 21) == day("2027-03-13")
  expect last_day(day("2027-03-13"), day("2027-02-20"), 0) == day("2027-02-20")
  expect last_day(day("9999-12-31"), day("9999-12-30"), 21) == day("9999-12-31")
}

test "documents are presented no earlier than today, the plan and the shipment" {
  january_8 = day("2027-01-08")
  expect presentation_day(january_8, none, none) == january_8
  expect presentation_day(january_8, day("2027-01-02"), day("2027-01-01")) == january_8
  expect presentation_day(january_8, day("2027-01-12"), day("2027-01-10")) == day("2027-01-12")
  expect presentation_day(january_8, day("2027-01-12"), day("2027-01-20")) == day("2027-01-20")
}
