// Tests of the whole service, with failures and with generated requests.
import keys
import sim
import server/access_test { Customer }
import server/request_search
import server/scenarios
import server/test_db
import ./helpers { bar_ids, hire_staff, house, id_of, report, with_server, with_vault }

with scenarios, Keys, keys.KeyChecks = helpers.test_keys()

test "whatever fails during the last confirmation, a transfer happens whole and once" {
  set_time_limit(5m)
  with_vault(vault => {
    vault.deposit(1, [1_000, 2_000])
    _ = vault.request_transfer(2, [1, 2])
    seals: List<(Int, Text?, Text)> = [(1, "M1-C1", "X1"), (2, none, "X2")]
    _ = report(vault.cy, 2, seals)
    di = vault.di.with_header("idempotency-key", "k")
    _ = simulate(() => report(di, 2, seals))
    expect report(di, 2, seals).text_at("outcome") == "completed"
    expect vault.cy.get("/compartments/2").int_at("totals.pure_mg") == 3_000
    expect test_db.rows("select id from holding").size == 4
    expect test_db.rows("select id from seal").size == 3
  })
}

// Takes one bar through each kind of request, so that the search has examples to vary.
fn set_up(name: Str) -> Customer {
  vault = hire_staff("{name} ")
  [from, to, spare] = ["A", "B", "C"].map(letter => {
    vault.cy.post("/compartments", "\{\"name\":\"{name.upper_ascii()}-{letter}\"}").int_at("id")
  }) else panic("there are three")

  // This deposit stays pending, so its report can be sent again, or sent by a second custodian.
  waiting = vault.request_deposit(spare, [("{name.upper_ascii()}-LATE", 2_000, 995_000)])
  _ = report(vault.cy, waiting.int_at("id"), [(spare, none, "{name.upper_ascii()}-FIRST")])

  deposit = vault.request_deposit(from, [(name.upper_ascii(), 1_000, 995_000)])
  vault.complete(deposit)
  bar_id = bar_ids(deposit)[0]
  _ = vault.resolve(vault.dispute(bar_id).int_at("id"))
  _ = vault.retest(bar_id, 1_000, 999_000)
  vault.complete(vault.request_transfer(to, [bar_id]))

  // Another depositor's bar is left free, so that these can be sent again.
  owner_id = vault.add_depositor(name).int_at("id")
  lodged = vault.request_deposit(from, [("{name.upper_ascii()}-OWN", 3_000, 995_000)], owner_id)
  vault.complete(lodged)
  vault.cancel(id_of(vault.request_transfer(to, bar_ids(lodged))))
  vault.cancel(id_of(vault.request_handover(owner_id, house, 3_000, 20)))
  vault.cancel(id_of(vault.request_handover_of(owner_id, house, bar_ids(lodged))))
  _ = vault.correct(bar_ids(lodged)[0], "RAND", "{name.upper_ascii()}-RIGHT")

  // This leaves a withdrawal that one more custodian can complete.
  withdrawal = vault.request_withdrawal(1_000, 10)
  seal = vault.cy.get("/compartments/{to}").text_at("seal")
  _ = report(vault.cy, withdrawal.int_at("id"), [(to, seal, "{name.upper_ascii()}-LAST")])
  Customer { people: [vault.officer, vault.cy, vault.di, vault.assayer, vault.auditor] }
}

// Each seed takes about four minutes on Postgres.
type Seed = u8 where it < 8

test "no generated request breaks a rule or gets a 500" (seed: Seed) {
  set_time_limit(20m)

  // The admin takes no part, since closing the others' accounts would end the search.
  for_admin = ["POST /accounts", "POST /accounts/:id/token", "DELETE /accounts/:id"]
  request_search.run(with_server, seed, set_up, except: for_admin, requests: 200)
}
