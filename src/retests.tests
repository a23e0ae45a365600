import keys
import server/scenarios { day, move_clock }
import ./helpers { bar_ids, north, refusal, report, south, with_north_and_south, with_vault }

with scenarios, Keys, keys.KeyChecks = helpers.test_keys()

test "an auditor sees how a retest changed the totals, and the past keeps the old figures" {
  with_vault(vault => {
    vault.deposit(1, [1_000, 2_000])
    vault.deposit(2, [4_000])
    move_clock(day)
    expect vault.retest(1, 999, 995_000).status() == 201

    listed = vault.auditor.get("/retests?bar_id=1&compartment_id=1")
    for (field, value) in [
      ("pure_before_mg", 1_000),
      ("pure_after_mg", 994),
      ("change_mg", -6),
      ("compartment_before_mg", 3_000),
      ("compartment_after_mg", 2_994),
      ("vault_before_mg", 7_000),
      ("vault_after_mg", 6_994),
    ] {
      expect listed.int_at("items.0.{field}") == value
    }

    expect vault.auditor.get("/vault").body == `{"bar_count":3,"gross_mg":6999,"pure_mg":6994}`
    past = vault.auditor.get("/compartments/1/bars?on=2027-03-01")
    expect past.int_at("items.size") == 2 and past.int_at("items.0.assay.pure_mg") == 1_000
    expect vault.auditor.get("/retests?compartment_id=2").int_at("items.size") == 0
  })
}

test "a retest cancels a withdrawal only if it takes it outside its tolerance" {
  with_vault(vault => {
    vault.deposit(1, [1_000, 2_000])
    _ = vault.request_withdrawal(3_000, 10)
    _ = vault.retest(1, 990, 1_000_000)
    revised = vault.cy.get("/moves/2")
    expect revised.text_at("status") == "pending" and revised.int_at("difference_mg") == -10

    _ = vault.retest(2, each(1_999, 2_021), 1_000_000)
    expect vault.cy.get("/moves/2").text_at("cancel_reason") == "out_of_tolerance"
  })
}

test "a retest that finds no gold cancels a withdrawal, even one that's still within tolerance" {
  (tolerance_mg, reason) = each((1_000_000, "bar_has_no_gold"), (999_999, "out_of_tolerance"))
  with_vault(vault => {
    vault.deposit(1, [12_000_000, 1_000_000])
    expect bar_ids(vault.request_withdrawal(13_000_000, tolerance_mg)) == [1, 2]
    expect vault.retest(2, 1_000_000, 0).status() == 201
    ended = vault.cy.get("/moves/2")
    expect ended.text_at("status") == "canceled" and ended.text_at("cancel_reason") == reason
    expect bar_ids(vault.request_withdrawal(13_000_000, 1_000_000)) == [1]
  })
}

test "a bar that's retested on its way arrives with the new figures, and earlier moves keep theirs" {
  with_vault(vault => {
    vault.deposit(1, [1_000])
    transfer = vault.request_transfer(2, [1])
    _ = vault.retest(1, 1_000, 0)
    vault.complete(transfer)
    expect vault.cy.get("/compartments/2").int_at("totals.pure_mg") == 0
    expect vault.cy.get("/moves/1").int_at("totals.pure_mg") == 1_000
  })
}

test "a retest with new figures withdraws the reports of its bar's move, whatever its kind" {
  kind = each("handover", "withdrawal", "transfer")
  is_changed = each(true, false)
  with_north_and_south(vault => {
    vault.complete(vault.request_deposit(1, [("N1", 12_000_000, 1_000_000)], north))
    move = match kind {
      "handover" => vault.request_handover_of(north, south, [1])
      "withdrawal" => vault.request_withdrawal(12_000_000, 50_000, north)
      else => vault.request_transfer(2, [1])
    }

    both_doors: List<(Int, Text?, Text)> = [(1, "M1-C1", "X1"), (2, none, "X2")]
    seals = both_doors[..move.int_at("opens.size")]
    expect report(vault.cy, 2, seals).text_at("outcome") == "awaiting_second_custodian"
    if not is_changed {
      expect vault.retest(1, 12_000_000, 1_000_000).status() == 201
      expect report(vault.di, 2, seals).text_at("outcome") == "completed"
      return
    }

    fineness_ppm = if kind == "handover" { 500_000 } else { 999_000 }
    expect vault.retest(1, 12_000_000, fineness_ppm).status() == 201
    expect report(vault.di, 2, seals).text_at("outcome") == "awaiting_second_custodian"
    expect report(vault.cy, 2, seals).text_at("outcome") == "completed"
    expect vault.auditor.get("/moves/2/confirmations").int_at("items.size") == 3
    if kind == "handover" { expect vault.totals_by_depositor() == [0, 0, 6_000_000] }
  })
}

test "new figures with the same pure content withdraw reports too, but only of that bar's move" {
  (retested_id, expected) = each((1, "awaiting_second_custodian"), (2, "completed"))
  with_north_and_south(vault => {
    bars = [("A", 12_000_000, 500_000), ("B", 12_000_000, 1_000_000)]
    vault.complete(vault.request_deposit(1, bars, north))
    _ = vault.request_handover_of(north, south, [1])
    expect report(vault.cy, 2, []).text_at("outcome") == "awaiting_second_custodian"

    change_mg = vault.retest(retested_id, 6_000_000, 1_000_000).int_at("change_mg")
    expect change_mg == if retested_id == 1 { 0 } else { -6_000_000 }
    expect report(vault.di, 2, []).text_at("outcome") == expected
  })
}

test "only a bar in the vault can be retested" {
  with_vault(vault => {
    vault.deposit(1, [1_000])
    vault.complete(vault.request_withdrawal(1_000, 0))
    expect refusal(vault.retest(1, 1_000, 995_000)) == "409 bar_not_in_vault"
    expect vault.retest(2, 1_000, 995_000).status() == 404
  })
}

test "a bar's history has each place and each set of figures" {
  with_vault(vault => {
    vault.deposit(1, [1_000])
    _ = vault.retest(1, 1_000, 995_000)
    vault.complete(vault.request_withdrawal(995, 0))
    history = vault.auditor.get("/bars/1/history")
    expect history.int_at("items.size") == 2 and history.int_at("items.0.begun_by_move") == 1
    expect history.int_at("items.0.ended_by_retest") == 1
      and history.int_at("items.1.ended_by_move") == 2
    expect history.int_at("items.1.assay.pure_mg") == 995
  })
}
