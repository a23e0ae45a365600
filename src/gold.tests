test "pure content is rounded down to a milligram" {
  expect pure_mg(12_441_391, 999_900) == 12_440_146  // It's 12_440_146.86 exactly.
  expect pure_mg(1_000_000, 995_000) == 995_000
  expect pure_mg(1, 999_999) == 0
  expect pure_mg(1_000_000_000, 1_000_000) == 1_000_000_000
}

test "a tolerance includes both of its ends" {
  demand = Demand { pure_mg: 100, tolerance_mg: 5 }
  expect demand.is_met_by(95) and demand.is_met_by(105)
  expect not demand.is_met_by(94) and not demand.is_met_by(106)
}
