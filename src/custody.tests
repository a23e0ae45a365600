fn change(compartment_id: Int, old_seal: Mark?, new_seal: Mark) -> SealChange {
  SealChange { compartment_id, old_seal, new_seal }
}

test "a report has each opened compartment once, with the seal that was on it" {
  doors = [Door { compartment_id: 1, seal: "S1" }, Door { compartment_id: 2, seal: none }]
  first = change(1, "S1", "S2")
  expect seal_problem(doors, [first, change(2, none, "S3")]) is none
  expect seal_problem(doors, [first]) == :wrong_compartments
  expect seal_problem(doors, [first, change(1, "S1", "S3")]) == :wrong_compartments
  expect seal_problem(doors, [change(1, none, "S2"), change(2, none, "S3")]) == :wrong_old_seal
  expect seal_problem(doors, [first, change(2, "S1", "S3")]) == :wrong_old_seal
  expect seal_problem(doors, [first, change(2, none, "S2")]) == :repeated_seal
}

fn by(custodian_id: Int, new_seal: Mark) -> Report {
  Report { custodian_id, seals: [change(1, none, new_seal)] }
}

test "a third custodian settles a disagreement" {
  expect dual_control([by(3, "S1")], by(4, "S2")) is none
  expect dual_control([by(3, "S1"), by(4, "S2")], by(5, "S2")) is some(both) and both.first_id == 4
}
