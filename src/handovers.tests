import keys
import tasks
import server/scenarios { Reply }
import ./helpers {
  Vault, bar_ids, column, house, issue_token, n1, n2, north, refusal, report, s1, south,
  with_depositors, with_north_and_south,
}

with scenarios, Keys, keys.KeyChecks = helpers.test_keys()

// Requests move 4, which takes N1.
fn pay_south(vault: Vault) -> Reply { vault.request_handover(north, south, 12_000_000, 20_000) }

test "a handover changes its bars' owner once two custodians confirm it, and opens nothing" {
  with_depositors(vault => {
    compartment = vault.cy.get("/compartments/1").body
    handover = pay_south(vault)
    expect handover.text_at("kind") == "handover" and bar_ids(handover) == [n1]
    expect (handover.int_at("owner_id"), handover.int_at("new_owner_id")) == (north, south)
    expect handover.int_at("difference_mg") == -12_000 and handover.json_at("opens") == "[]"
    expect refusal(vault.request_withdrawal(12_000_000, 20_000, north)) == "409 no_selection"

    for _ in 0..2 {
      expect report(vault.cy, 4, []).text_at("outcome") == "awaiting_second_custodian"
    }

    expect vault.cy.get("/bars/{n1}").int_at("held.owner_id") == north
    expect refusal(report(vault.di, 4, [(1, "M2-C1", "X1")])) == "422 wrong_compartments"
    expect report(vault.di, 4, []).text_at("outcome") == "completed"
    expect vault.totals_by_depositor() == [10_945_000, 12_450_000, 24_386_760]
    expect vault.cy.get("/compartments/1").body == compartment
    expect column(vault.auditor.get("/bars/{n1}/history"), "owner_id") == [north, south]
  })
}

test "a handover needs a report that still counts, and can be canceled" {
  with_depositors(vault => {
    _ = pay_south(vault)
    _ = report(vault.cy, 4, [])
    cy = issue_token("cy", 3)
    expect report(vault.di, 4, []).text_at("outcome") == "awaiting_second_custodian"
    vault.cancel(4)
    expect refusal(report(cy, 4, [])) == "409 not_pending"
    expect bar_ids(pay_south(vault)) == [n1]
  })
}

test "a handover names two different depositors, and either bars or an amount" {
  with_depositors(vault => {
    expect vault.request_handover_of(north, north, [n1]).status() == 400
    expect vault.officer.post("/handovers", `{"new_owner_id":3,"bar_ids":[4]}`).status() == 400
    for rest in [
      "",
      `,"bar_ids":[]`,
      `,"bar_ids":[1,1]`,
      `,"bar_ids":[1],"requested_mg":12000000,"tolerance_mg":20000`,
      `,"bar_ids":[1],"requested_mg":12000000`,
      `,"bar_ids":[1],"tolerance_mg":0`,
      `,"bar_ids":null,"requested_mg":12000000,"tolerance_mg":20000`,
      `,"requested_mg":12000000`,
      `,"tolerance_mg":0`,
      `,"requested_mg":12000000,"tolerance_mg":12000000`,
    ] {
      body = "\{\"owner_id\":{north},\"new_owner_id\":{south}{rest}}"
      expect vault.officer.post("/handovers", body).status() == 400
    }

    expect refusal(vault.request_handover_of(9999, south, [n1])) == "422 unknown_depositor"
    expect refusal(vault.request_handover(north, 9999, 1, 0)) == "422 unknown_depositor"
    expect refusal(vault.request_handover(north, south, 30_000_000, 1_000_000))
      == "409 not_enough_gold"
  })
}

test "named bars have to be the owner's and undisputed, and a dispute cancels their handover" {
  with_depositors(vault => {
    expect refusal(vault.request_handover_of(north, south, [n1, s1])) == "409 wrong_owner"
    expect not vault.cy.get("/bars").contains("reserved_by_move")
    named = vault.request_handover_of(north, south, [n1])
    expect named.status() == 201 and not named.contains("difference_mg")
    expect refusal(vault.request_transfer(2, [n1])) == "409 bar_reserved"

    expect vault.dispute(n1).status() == 201
    expect vault.cy.get("/moves/4").text_at("cancel_reason") == "bar_disputed"
    expect refusal(vault.request_handover_of(north, south, [n1])) == "409 bar_disputed"
  })
}

test "named bars get a transfer's refusals first, then wrong_owner, and then bar_disputed" {
  with_depositors(vault => {
    _ = vault.dispute(n1)
    _ = vault.request_transfer(2, [n2])
    _ = vault.request_deposit(1, [("N3", 1_000, 999_000)], north)
    for (last_id, expected) in [
      (99, "422 unknown_bar"),
      (5, "409 bar_not_in_vault"),
      (n2, "409 bar_reserved"),
    ] {
      expect refusal(vault.request_handover_of(north, south, [n1, s1, last_id])) == expected
    }

    expect refusal(vault.request_handover_of(north, south, [n1, s1])) == "409 wrong_owner"
  })
}

test "a retest revises a handover, and cancels it only if it was by an amount that no longer fits" {
  with_depositors(vault => {
    _ = pay_south(vault)
    _ = vault.retest(n1, 12_000_000, 998_500)
    revised = vault.cy.get("/moves/4")
    expect revised.text_at("status") == "pending" and revised.int_at("difference_mg") == -18_000
    _ = vault.retest(n1, 12_000_000, 998_000)
    expect vault.cy.get("/moves/4").text_at("cancel_reason") == "out_of_tolerance"

    _ = vault.request_handover_of(north, south, [n1])
    _ = vault.retest(n1, 12_000_000, 500_000)
    named = vault.cy.get("/moves/5")
    expect named.text_at("status") == "pending" and named.int_at("totals.pure_mg") == 6_000_000
  })
}

test "a bar with no gold cancels a handover by amount, and is handed over by name for 0 mg" {
  with_north_and_south(vault => {
    bars = [("1001", 12_000_000, 1_000_000), ("1002", 1_000_000, 1_000_000)]
    vault.complete(vault.request_deposit(1, bars, north))
    expect bar_ids(vault.request_handover(north, south, 13_000_000, 1_000_000)) == [1, 2]
    expect vault.retest(2, 1_000_000, 0).status() == 201
    expect vault.cy.get("/moves/2").text_at("cancel_reason") == "bar_has_no_gold"

    vault.complete(vault.request_handover_of(north, south, [2]))
    for (owner_id, balance_mg) in [(north, 12_000_000), (south, 0)] {
      (_, items, _) = helpers.statement(vault.auditor, owner_id, "2027-03-01", "2027-03-01")
      expect items.last() == "handover 3 0 {balance_mg}"
    }

    expect refusal(vault.request_withdrawal(1, 0, south)) == "409 not_enough_gold"
  })
}

test "a bar that's asked for several times at once is promised once" {
  with_depositors(vault => {
    replies = tasks.map_index(3, i => match i {
      0 => pay_south(vault)
      1 => vault.request_handover_of(north, house, [n1])
      else => vault.request_withdrawal(11_988_000, 0, north)
    })

    expect replies.map(reply => reply.status()).sorted() == [201, 409, 409]
  })
}

test "a dispute and a handover's last confirmation race, and no disputed bar changes hands" {
  with_depositors(vault => {
    _ = pay_south(vault)
    _ = report(vault.cy, 4, [])
    disputer = each(0, 1)
    statuses = tasks.map_index(2, i => {
      if i == disputer { vault.dispute(n1).status() } else { report(vault.di, 4, []).status() }
    })

    is_souths = vault.cy.get("/bars/{n1}").int_at("held.owner_id") == south
    expect (statuses[disputer], statuses[1 - disputer])
      == if is_souths { (201, 200) } else { (201, 409) }
    expect vault.cy.get("/moves/4").contains("bar_disputed") != is_souths
  })
}
