fn sold_by(unit: Str) -> Item { Item { id: "goods", unit } }

test "only goods that are weighed or measured get 5% without asking" {
  expect Credit {}.tolerance_on(sold_by(each("KGS", "kg.", "Metric Tons")))
    == Tolerance { plus: 5, minus: 5 }
  expect Credit {}.tolerance_on(sold_by(each("PCS", "CARTONS", "25 KG BAGS", ""))) == Tolerance {}
}

test "a stated tolerance replaces the usual one, even if it's zero" {
  exact = StatedTolerance { plus: 0 }
  credit = Credit { quantity_tolerance: exact, amount_tolerance: exact }
  expect credit.tolerance_on(sold_by("KGS")) == Tolerance {}
  expect credit.tolerance_on_amount() == Tolerance {}
  expect Credit {}.tolerance_on_amount() == Tolerance { plus: 0, minus: 5 }
}
