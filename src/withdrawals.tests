import keys
import tasks
import server/scenarios
import server/test_db
import ./helpers { Vault, bar_ids, house, id_of, issue_token, north, refusal, report, with_vault }

with scenarios, Keys, keys.KeyChecks = helpers.test_keys()

// Moves 1 and 2 bring in bars 1 and 2, and then 3 and 4.
fn with_stock(scene: fn(Vault)) {
  with_vault(vault => {
    vault.deposit(1, [5_000, 5_300])
    vault.deposit(2, [4_700, 3_000])
    scene(vault)
  })
}

test "a withdrawal is proposed from one compartment, and leaves when it's confirmed" {
  with_stock(vault => {
    proposed = vault.request_withdrawal(10_000, 300)
    expect bar_ids(proposed) == [1, 2] and proposed.json_at("opens") == "[1]"
    expect proposed.int_at("totals.pure_mg") == 10_300 and proposed.int_at("difference_mg") == 300
    expect vault.cy.get("/vault").int_at("pure_mg") == 18_000

    vault.complete(proposed)
    expect vault.cy.get("/vault").int_at("pure_mg") == 7_700
    expect not vault.cy.get("/bars/1").contains("held")
    expect refusal(vault.request_withdrawal(10_000, 300)) == "409 not_enough_gold"

    // A bar that comes back is the same bar.
    expect bar_ids(vault.request_deposit(3, [("C1-0-5000", 4_999, 1_000_000)])) == [1]
  })
}

test "the search goes by pure content, and not by weight" {
  with_vault(vault => {
    vault.complete(vault.request_deposit(1, [("S1", 10_000, 900_000), ("S2", 11_000, 909_091)]))
    expect bar_ids(vault.request_withdrawal(10_000, 0)) == [2]
  })
}

test "a request that can't be met says why, and saves nothing" {
  with_stock(vault => {
    expect refusal(vault.request_withdrawal(6_500, 100)) == "409 no_selection"
    expect refusal(vault.request_withdrawal(1_000_000_000_000_000, 0)) == "409 not_enough_gold"
    for (requested_mg, tolerance_mg) in [
      (0, 0),
      (5_000, -1),
      (5_000, 5_000),
      (Int.max_value(), 1),
    ] {
      expect vault.request_withdrawal(requested_mg, tolerance_mg).status() == 400
    }

    expect vault.cy.get("/moves").int_at("items.size") == 2
  })
}

test "reserved and disputed bars are passed over until they're free again" {
  with_stock(vault => {
    _ = vault.request_transfer(3, [1])
    _ = vault.dispute(2)
    expect bar_ids(vault.request_withdrawal(5_100, 500)) == [3]
    expect vault.request_withdrawal(5_100, 500).status() == 409
    _ = vault.resolve(1)
    expect bar_ids(vault.request_withdrawal(5_100, 500)) == [2]
    vault.cancel(3)
    expect bar_ids(vault.request_withdrawal(5_100, 500)) == [1]
  })
}

test "a bar with no gold is never chosen, but can be handed over by name" {
  with_vault(vault => {
    vault.deposit(1, List.filled_by(30, k => 12_000_000 + k * k * k * 7_919 % 800_000))
    expect vault.add_depositor("North").int_at("id") == north
    expect vault.retest(1, 12_000_000, 0).status() == 201
    for kg in [183, 220, 233, 246] {
      proposed = vault.request_withdrawal(kg * 1_000_000, 1_000_000)
      expect proposed.status() == 201 and not bar_ids(proposed).has(1)
      if kg == 183 { expect bar_ids(proposed).size == 15 }
      vault.cancel(id_of(proposed))
    }

    handover = vault.request_handover(house, north, 183_000_000, 1_000_000)
    expect handover.status() == 201 and not bar_ids(handover).has(1)
    vault.cancel(id_of(handover))
    vault.complete(vault.request_handover_of(house, north, [1]))
    vault.complete(vault.request_transfer(2, [1]))
  })
}

test "disputing a proposed bar cancels the withdrawal, and frees its other bars" {
  with_stock(vault => {
    expect bar_ids(vault.request_withdrawal(10_300, 0)) == [1, 2]
    _ = report(vault.cy, 3, [(1, "M1-C1", "X1")])
    expect vault.dispute(1).status() == 201
    expect vault.cy.get("/moves/3").text_at("cancel_reason") == "bar_disputed"
    expect refusal(report(vault.di, 3, [(1, "M1-C1", "X1")])) == "409 not_pending"
    expect bar_ids(vault.request_withdrawal(5_300, 0)) == [2]
  })
}

test "withdrawals that are requested at once never share a bar" {
  with_stock(vault => {
    replies = tasks.map_index(4, _ => vault.request_withdrawal(5_000, 300))
    expect replies.map(reply => reply.status()).sorted() == [201, 201, 201, 409]
    expect replies.filter(reply => reply.status() == 201).flat_map(bar_ids).sorted() == [1, 2, 3]
  })
}

test "a dispute and a last confirmation race, and just one of them wins" {
  with_stock(vault => {
    _ = vault.request_withdrawal(5_000, 0)
    _ = report(vault.cy, 3, [(1, "M1-C1", "X1")])
    disputer = each(0, 1)
    statuses = tasks.map_index(2, i => {
      if i == disputer {
        vault.dispute(1).status()
      } else {
        report(vault.di, 3, [(1, "M1-C1", "X1")]).status()
      }
    })

    has_left = not vault.cy.get("/bars/1").contains("held")
    expect (statuses[disputer], statuses[1 - disputer])
      == if has_left { (409, 200) } else { (201, 409) }
  })
}

test "a dispute and a request race, and the bar is never left on offer" {
  with_stock(vault => {
    disputer = each(0, 1)
    replies = tasks.map_index(2, i => {
      if i == disputer { vault.dispute(1) } else { vault.request_withdrawal(5_000, 0) }
    })

    expect replies[disputer].status() == 201
    if replies[1 - disputer].status() == 201 {
      expect vault.cy.get("/moves/3").text_at("cancel_reason") == "bar_disputed"
    } else {
      expect refusal(replies[1 - disputer]) == "409 no_selection"
    }

    expect not vault.cy.get("/bars/1").contains("reserved_by_move")
  })
}

test "a retest and a last confirmation race, and nothing leaves outside its tolerance" {
  with_stock(vault => {
    _ = vault.request_withdrawal(5_000, 0)
    _ = report(vault.cy, 3, [(1, "M1-C1", "X1")])
    assayer = each(0, 1)
    statuses = tasks.map_index(2, i => {
      if i == assayer {
        vault.retest(1, 4_999, 1_000_000).status()
      } else {
        report(vault.di, 3, [(1, "M1-C1", "X1")]).status()
      }
    })

    total = vault.cy.get("/vault").int_at("pure_mg")
    has_left = vault.cy.get("/moves/3").text_at("status") == "completed"
    expect (statuses[assayer], statuses[1 - assayer], total)
      == if has_left { (409, 200, 13_000) } else { (201, 409, 17_999) }
  })
}

test "a slight retest and a last confirmation race, and nothing leaves on unconfirmed figures" {
  with_stock(vault => {
    _ = vault.request_withdrawal(5_000, 10)
    _ = report(vault.cy, 3, [(1, "M1-C1", "X1")])
    assayer = each(0, 1)
    replies = tasks.map_index(2, i => {
      if i == assayer {
        vault.retest(1, 4_999, 1_000_000)
      } else {
        report(vault.di, 3, [(1, "M1-C1", "X1")])
      }
    })

    ending = (replies[assayer].status(), replies[1 - assayer].text_at("outcome"))
    expect ending == (409, "completed") or ending == (201, "awaiting_second_custodian")
  })
}

test "a retry doesn't reserve more gold, even if a reply is lost" {
  set_time_limit(120s)
  with_stock(vault => {
    retrying = Vault { ..vault, officer: vault.officer.with_header("idempotency-key", "k") }
    _ = simulate(only: [:lost_reply], () => retrying.request_withdrawal(5_000, 300))
    expect bar_ids(retrying.request_withdrawal(5_000, 300)) == [1]
    expect test_db.rows("select id from move where kind = 'withdrawal'").size == 1
  })
}

test "a retry with a new token doesn't reserve more gold" {
  with_stock(vault => {
    first = Vault { ..vault, officer: vault.officer.with_header("idempotency-key", "k") }
    expect bar_ids(first.request_withdrawal(5_000, 300)) == [1]
    officer = issue_token("olga", 2)
    retrying = Vault { ..vault, officer: officer.with_header("idempotency-key", "k") }
    expect bar_ids(retrying.request_withdrawal(5_000, 300)) == [1]
  })
}
