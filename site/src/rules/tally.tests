fn order(earlier: Number, current: Number) -> Tally {
  Tally { stated: 1_000, tolerance: Tolerance { plus: 10, minus: 5 }, earlier, current }
}

test "both ends of the tolerance are allowed" {
  expect order(0, 949.9999).standing() == :short
  expect order(0, 950).standing() == :complete
  expect order(0, 1_100).standing() == :complete
  expect order(0, 1_100.0001).standing() == :over
}

test "shipments that each fit can be too much together" {
  expect order(600, 500).standing() == :complete
  expect order(600, 501).standing() == :over
}

test "the largest credit doesn't overflow" {
  tolerance = Tolerance { plus: 99, minus: 99 }
  tally = Tally { stated: 999_999_999_999, tolerance, earlier: 999_999_999_999, current: 1 }
  expect tally.standing() == :complete
}
