import keys
import tasks
import server/scenarios { TestClient }
import server/test_db
import server/two_worlds
import ./helpers {
  TokenEnding, Vault, admin, hire_staff, issue_token, refusal, report, request_cancel, with_server,
  with_vault,
}

with scenarios, Keys, keys.KeyChecks = helpers.test_keys()

// Move 1 is a pending deposit into compartment 1.
fn with_deposit(scene: fn(Vault)) {
  with_vault(vault => {
    expect vault.request_deposit(1, [("S1", 1_000, 995_000)]).status() == 201
    scene(vault)
  })
}

// Compartment 1 is under seal S-1, and move 2 is a pending reseal of it.
fn with_reseal(scene: fn(Vault)) {
  with_vault(vault => {
    _ = vault.request_reseal(1)
    for custodian in [vault.cy, vault.di] { _ = report(custodian, 1, [(1, none, "S-1")]) }
    expect vault.request_reseal(1).int_at("id") == 2
    scene(vault)
  })
}

// Reports a move that opens just compartment 1, and returns the outcome.
fn outcome(custodian: TestClient, move_id: Int, old_seal: Text?, new_seal: Text) -> Text {
  reply = report(custodian, move_id, [(1, old_seal, new_seal)])
  expect reply.status() == 200
  reply.text_at("outcome")
}

fn recorded_outcomes(vault: Vault, move_id: Int) -> List<Text> {
  listed = vault.auditor.get("/moves/{move_id}/confirmations")
  List.filled_by(listed.int_at("items.size"), i => listed.text_at("items.{i}.outcome"))
}

fn has_taken_effect() -> Bool {
  not test_db.rows("select id from holding union all select id from seal").is_empty()
}

test "a move takes effect with its second custodian, and not before" {
  with_deposit(vault => {
    for _ in 0..2 {
      expect outcome(vault.cy, 1, none, "X1") == "awaiting_second_custodian"
    }

    expect report(vault.officer, 1, [(1, none, "X1")]).status() == 403
    expect not has_taken_effect()

    done = report(vault.di, 1, [(1, none, "X1")])
    expect done.text_at("outcome") == "completed" and has_taken_effect()
    expect (done.int_at("move.first_custodian_id"), done.int_at("move.second_custodian_id"))
      == (3, 4)
    expect done.json_at("move.new_seals") == `[{"compartment_id":1,"number":"X1"}]`
    expect refusal(report(vault.ed, 1, [(1, none, "X1")])) == "409 not_pending"
    expect refusal(request_cancel(vault.officer, 1)) == "409 not_pending"
    expect refusal(vault.request_deposit(2, [("S1", 1_000, 995_000)])) == "409 bar_in_vault"
  })
}

test "custodians have to agree, and only each one's latest report counts" {
  with_deposit(vault => {
    _ = report(vault.cy, 1, [(1, none, "X1")])
    _ = report(vault.cy, 1, [(1, none, "X7")])
    disagreed = report(vault.di, 1, [(1, none, "X1")])
    expect disagreed.text_at("outcome") == "seals_disagree" and not disagreed.contains("X7")
    expect not has_taken_effect()
    expect outcome(vault.cy, 1, none, "X1") == "completed"
    expect vault.auditor.get("/moves/1/confirmations").text_at("items.1.seals.0.new_seal") == "X7"
  })
}

test "a closed account's report no longer counts, and a canceled move can't be completed" {
  with_deposit(vault => {
    _ = report(vault.cy, 1, [(1, none, "X1")])
    expect admin().delete("/accounts/3").status() == 204
    expect outcome(vault.di, 1, none, "X1") == "awaiting_second_custodian"
    vault.cancel(1)
    expect refusal(report(vault.ed, 1, [(1, none, "X1")])) == "409 not_pending"
    expect not has_taken_effect()
  })
}

test "replacing a token withdraws its reports of pending moves, and no others" {
  with_reseal(vault => {
    expect outcome(vault.cy, 2, "S-1", "S-2") == "awaiting_second_custodian"
    cy = issue_token("cy", 3)
    expect vault.auditor.get("/moves/1").text_at("status") == "completed"
    expect outcome(vault.di, 2, "S-1", "S-2") == "awaiting_second_custodian"
    expect outcome(cy, 2, "S-1", "S-2") == "completed"

    // An auditor sees all three reports, and that cy's two were made with different tokens.
    expect recorded_outcomes(vault, 2)
      == ["awaiting_second_custodian", "awaiting_second_custodian", "completed"]
    reports = vault.auditor.get("/moves/2/confirmations")
    tokens = vault.auditor.get("/accounts/3/tokens")
    expect tokens.int_at("items.size") == 2
    expect tokens.text_at("items.0.issued_at") == reports.text_at("items.0.token_issued_at")
    expect tokens.text_at("items.1.issued_at") == reports.text_at("items.2.token_issued_at")
  })
}

test "a compartment's seals form a chain, and none is used twice" {
  with_deposit(vault => {
    _ = vault.request_deposit(1, [("S2", 1_000, 995_000)])
    _ = report(vault.cy, 2, [(1, none, "X2")])
    for custodian in [vault.cy, vault.di] { _ = report(custodian, 1, [(1, none, "X1")]) }

    // The first report of move 2 is out of date, now that move 1 has changed the seal.
    expect outcome(vault.di, 2, none, "X2") == "wrong_old_seal"
    expect refusal(report(vault.di, 2, [(1, "X1", "X1")])) == "409 seal_used"
    expect refusal(report(vault.di, 2, [])) == "422 wrong_compartments"
    expect outcome(vault.di, 2, "X1", "X2") == "awaiting_second_custodian"
    expect outcome(vault.cy, 2, "X1", "X2") == "completed"
  })
}

test "a report stops counting once its old seal has been replaced" {
  with_reseal(vault => {
    _ = vault.request_reseal(1)
    expect outcome(vault.cy, 3, "S-1", "S-3") == "awaiting_second_custodian"
    _ = outcome(vault.cy, 2, "S-1", "S-2")
    expect outcome(vault.di, 2, "S-1", "S-2") == "completed"
    expect outcome(vault.di, 3, "S-2", "S-3") == "awaiting_second_custodian"
    expect outcome(vault.cy, 3, "S-2", "S-3") == "completed"
  })
}

test "a warning about a seal is kept, and takes back that custodian's earlier report" {
  with_reseal(vault => {
    _ = outcome(vault.cy, 2, "S-1", "S-2")
    warned = report(vault.cy, 2, [(1, "X-9", "S-2")])
    expect warned.status() == 200 and warned.text_at("outcome") == "wrong_old_seal"
    expect warned.json_at("move") == vault.cy.get("/moves/2").body
    expect outcome(vault.di, 2, "S-1", "S-2") == "awaiting_second_custodian"
    expect vault.cy.get("/compartments/1").text_at("seal") == "S-1"

    listed = vault.auditor.get("/moves/2/confirmations")
    expect listed.int_at("items.size") == 3 and listed.text_at("items.1.seals.0.old_seal") == "X-9"

    done = report(vault.ed, 2, [(1, "S-1", "S-2")])
    expect (done.int_at("move.first_custodian_id"), done.int_at("move.second_custodian_id"))
      == (4, 5)
  })
}

test "two warnings that match complete nothing" {
  with_reseal(vault => {
    for custodian in [vault.cy, vault.di] {
      expect outcome(custodian, 2, "X-9", "S-2") == "wrong_old_seal"
    }

    expect vault.cy.get("/moves/2").text_at("status") == "pending"
  })
}

test "a warning doesn't count when its old seal later comes on record" {
  with_reseal(vault => {
    _ = vault.request_reseal(1)
    expect outcome(vault.cy, 3, "S-2", "S-3") == "wrong_old_seal"
    for custodian in [vault.cy, vault.di] { _ = outcome(custodian, 2, "S-1", "S-2") }
    expect outcome(vault.di, 3, "S-2", "S-3") == "awaiting_second_custodian"
  })
}

test "a warning has to list the right compartments, but may have any new seals" {
  with_vault(vault => {
    vault.deposit(1, [1_000])
    _ = vault.request_transfer(2, [1])
    expect refusal(report(vault.cy, 2, [(1, "X-9", "X1"), (3, none, "X2")]))
      == "422 wrong_compartments"
    _ = report(vault.cy, 2, [(1, "X-9", "X1"), (2, none, "X1")])
    _ = report(vault.cy, 2, [(1, none, "M1-C1"), (2, none, "X2")])
    expect recorded_outcomes(vault, 2) == ["wrong_old_seal", "wrong_old_seal"]
  })
}

// Cy reports S-5 for move 2, and di uses up three tries.
fn guess_three_times(vault: Vault) {
  _ = outcome(vault.cy, 2, "S-1", "S-5")
  for guess in 2..=4 {
    expect outcome(vault.di, 2, "S-1", "S-{guess}") == "seals_disagree"
  }
}

test "a custodian who is out of tries can't guess again, even with a new token" {
  with_reseal(vault => {
    guess_three_times(vault)
    expect refusal(report(vault.di, 2, [(1, "S-1", "S-5")])) == "409 too_many_tries"
    di = issue_token("di", 4)
    expect refusal(report(di, 2, [(1, "S-1", "S-5")])) == "409 too_many_tries"
    expect recorded_outcomes(vault, 2).size == 4

    expect outcome(di, 2, "X-9", "S-5") == "wrong_old_seal"
    expect recorded_outcomes(vault, 2).size == 5
    expect outcome(vault.ed, 2, "S-1", "S-5") == "completed"
  })
}

test "a retest withdraws a move's reports, but gives nobody another try" {
  with_vault(vault => {
    vault.deposit(1, [1_000])
    _ = vault.request_withdrawal(1_000, 10)
    _ = outcome(vault.cy, 2, "M1-C1", "S-5")
    for guess in 2..=4 {
      expect outcome(vault.di, 2, "M1-C1", "S-{guess}") == "seals_disagree"
    }

    // The second retest puts the figures back, which doesn't bring the reports back.
    for gross_mg in [999, 1_000] { expect vault.retest(1, gross_mg, 1_000_000).status() == 201 }
    expect refusal(report(vault.di, 2, [(1, "M1-C1", "S-5")])) == "409 too_many_tries"
    expect outcome(vault.ed, 2, "M1-C1", "S-5") == "awaiting_second_custodian"
  })
}

test "running out of tries comes after the other refusals, and leaves other moves alone" {
  with_reseal(vault => {
    guess_three_times(vault)
    expect refusal(report(vault.di, 2, [(1, "S-1", "S-6")])) == "409 too_many_tries"
    expect refusal(report(vault.di, 2, [])) == "422 wrong_compartments"
    expect refusal(report(vault.di, 2, [(1, "S-1", "S-1")])) == "409 seal_used"
    vault.cancel(2)
    expect refusal(report(vault.di, 2, [(1, "S-1", "S-5")])) == "409 not_pending"

    _ = vault.request_reseal(1)
    expect outcome(vault.di, 3, "S-1", "S-5") == "awaiting_second_custodian"
  })
}

test "the last of three tries still counts, so a colleague can mend their own mistake" {
  with_reseal(vault => {
    _ = outcome(vault.cy, 2, "S-1", "S-22")
    for _ in 0..3 {
      expect outcome(vault.di, 2, "S-1", "S-2") == "seals_disagree"
    }

    done = report(vault.cy, 2, [(1, "S-1", "S-2")])
    expect (done.int_at("move.first_custodian_id"), done.int_at("move.second_custodian_id"))
      == (4, 3)
  })
}

test "guesses that are sent at once get three tries in all, and a retry uses none" {
  with_reseal(vault => {
    _ = outcome(vault.cy, 2, "S-1", "G-300")
    di = vault.di.with_header("idempotency-key", "k")
    for _ in 0..2 { expect outcome(di, 2, "S-1", "G-0") == "seals_disagree" }

    replies = tasks.map_index(8, i => report(vault.di, 2, [(1, "S-1", "G-{i + 1}")]))
    expect replies.count(reply => refusal(reply) == "409 too_many_tries") == 6
    expect recorded_outcomes(vault, 2).count(each => each == "seals_disagree") == 3
  })
}

test "when three custodians confirm at once, the move happens once" {
  with_deposit(vault => {
    custodians = [vault.cy, vault.di, vault.ed]
    statuses = tasks.map_index(3, i => report(custodians[i], 1, [(1, none, "X1")]).status())
    expect statuses.sorted() == [200, 200, 409]
    expect test_db.rows("select id from holding").size == 1
  })
}

test "one custodian who confirms twice at once is still one custodian" {
  with_deposit(vault => {
    _ = tasks.map_index(2, _ => report(vault.cy, 1, [(1, none, "X1")]))
    expect not has_taken_effect()
  })
}

test "a custodian whose token is ended while their report waits for its turn completes nothing" {
  ending = each(TokenEnding.all)
  with_deposit(vault => {
    _ = report(vault.cy, 1, [(1, none, "X1")])
    vault.end_token_during(4, ending, () => report(vault.di, 1, [(1, none, "X1")]))
    expect not has_taken_effect()
  })
}

test "two moves that open one compartment race, and just one of them breaks its seal" {
  with_deposit(vault => {
    _ = vault.request_deposit(1, [("S2", 1_000, 995_000)])
    for id in 1..=2 { _ = report(vault.cy, id, [(1, none, "X{id}")]) }
    replies = tasks.map_index(2, i => report(vault.di, i + 1, [(1, none, "X{i + 1}")]))
    expect replies.count(reply => reply.contains(`"outcome":"completed"`)) == 1
    expect replies.count(reply => reply.contains(`"outcome":"wrong_old_seal"`)) == 1
    expect test_db.rows("select id from holding union all select id from seal").size == 2
  })
}

test "one seal can't go on two compartments" {
  with_vault(vault => {
    vault.deposit(1, [1_000])
    _ = vault.request_transfer(2, [1])
    expect refusal(report(vault.cy, 2, [(1, "M1-C1", "X1"), (2, none, "X1")]))
      == "422 repeated_seal"
  })
}

test "a colleague or an officer can't tell which seal a custodian has reported" {
  set_time_limit(15m)

  // A report of the very same seal completes the move, which is meant to tell. So the scene sends
  // the reports itself.
  two_worlds.run(with_server, except: ["POST /moves/:id/confirmations"], worlds => {
    vault = hire_staff("")
    expect vault.cy.post("/compartments", `{"name":"A"}`).status() == 201
    vault.deposit(1, [1_000])
    bank_id = vault.add_depositor("North").int_at("id")
    expect vault.request_withdrawal(1_000, 0).int_at("id") == 2
    _ = worlds.secretly_either(
      owner: vault.auditor,
      outsiders: [vault.di, vault.officer],
      () => report(vault.cy, 2, [(1, "M1-C1", "FIRST")]),
      () => report(vault.cy, 2, [(1, "M1-C1", "THE-SECOND")]),
    )

    // A colleague who doesn't have the number tries each refusal, a warning and a guess.
    expect refusal(report(vault.di, 2, [])) == "422 wrong_compartments"
    expect outcome(vault.di, 2, "OTHER", "GUESS") == "wrong_old_seal"
    expect refusal(report(vault.di, 2, [(1, "M1-C1", "M1-C1")])) == "409 seal_used"
    expect outcome(vault.di, 2, "M1-C1", "GUESS") == "seals_disagree"
    handover = "\{\"owner_id\":1,\"new_owner_id\":{bank_id},\"bar_ids\":[1]}"
    expect [vault.di, vault.officer].map(each => each.post("/handovers", handover).status())
      == [403, 409]
    worlds.also_get(["/moves/2", "/moves/2/confirmations", "/moves?status=pending"])
  })
}
