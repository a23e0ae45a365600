// Helpers for tests that run the real server beside an empty database, on a simulated network and
// clock. The clock starts on 2027-03-01, just after 09:00 UTC.
import json
import keys { FakeKeys }
import tasks
import server/db { Schema }
import server/scenarios { Reply, TestClient, as_user, set_peer, wait }
import server/test_db
import ./database
import ./main

const admin_token: Str = "the admin's token for tests"

// The test database accepts any client, so its password is empty.
pub fn test_keys() -> FakeKeys {
  FakeKeys.with_keys([("DATABASE_URL", "".bytes), ("ADMIN_TOKEN", admin_token.bytes)])
}

pub fn with_server(scene: fn()) { test_db.run(main.main, database.Migrations.steps, scene) }

pub fn with_token(name: Str, token: Str) -> TestClient {
  as_user(name).with_header("authorization", "Bearer {token}")
}

pub fn admin() -> TestClient { with_token("admin", admin_token) }

// A reply's status and its error code, as in "409 not_pending". It's just the status if there's no
// code.
pub fn refusal(reply: Reply) -> Text {
  code = json.parse(reply.body).at("code").opt_text() else return "{reply.status()}"
  "{reply.status()} {code}"
}

pub fn hire(name: Str, role: Str) -> TestClient {
  body = json.object().put("name", name).put("role", role).finish()
  id = admin().post("/accounts", body).int_at("id")
  issue_token(name, id)
}

pub fn issue_token(name: Str, account_id: Int) -> TestClient {
  with_token(name, admin().post("/accounts/{account_id}/token", "").text_at("token"))
}

// One person in each role, with three custodians.
pub data Vault {
  officer: TestClient,
  cy: TestClient,
  di: TestClient,
  ed: TestClient,
  assayer: TestClient,
  auditor: TestClient,
}

pub fn hire_staff(prefix: Str) -> Vault {
  Vault {
    officer: hire("{prefix}olga", "officer"),
    cy: hire("{prefix}cy", "custodian"),
    di: hire("{prefix}di", "custodian"),
    ed: hire("{prefix}ed", "custodian"),
    assayer: hire("{prefix}asa", "assayer"),
    auditor: hire("{prefix}audrey", "auditor"),
  }
}

// Starts a vault that has the empty compartments 1, 2 and 3. Its people's ids are 2 to 7, in order.
pub fn with_vault(scene: fn(Vault)) {
  with_server(() => {
    vault = hire_staff("")
    for name in ["A", "B", "C"] {
      expect vault.cy.post("/compartments", json.object().put("name", name).finish()).status()
        == 201
    }

    scene(vault)
  })
}

pub type TokenEnding = replaced | account_closed

// Sends a write that signs in before the admin has ended its token, and gets its turn after that.
// It has to be refused.
pub fn Vault.end_token_during(
  self,
  account_id: Int,
  ending: TokenEnding,
  write: concurrent fn() -> Reply,
) {
  (method, suffix, status, code) = match ending {
    :replaced => ("POST", "/token", 201, "token_replaced")
    :account_closed => ("DELETE", "", 204, "account_closed")
  }

  // These reads leave enough connections open that neither call has to wait for a new one.
  _ = tasks.map_index(16, _ => @cy.get("/vault"))
  set_peer("sql", :slow(200ms))
  replies = tasks.map_index(2, i => {
    if i == 0 {
      return admin().call(method, "/accounts/{account_id}{suffix}", "")
    }

    wait(100ms)
    write()
  })

  set_peer("sql", :ok)
  expect replies[0].status() == status and refusal(replies[1]) == "401 {code}"
}

pub fn Vault.add_depositor(self, name: Str) -> Reply {
  @officer.post("/depositors", json.object().put("name", name).finish())
}

data NewBar is json.Json { refiner: Text = "RAND", serial: Text, gross_mg: Int, fineness_ppm: Int }

// Starts a body that names the owner, if there is one.
fn in_name_of(owner_id: Int?) -> json.Writer {
  if owner_id is some(id) { json.object().put("owner_id", id) } else { json.object() }
}

// Each bar is its serial number, gross weight and fineness.
pub fn Vault.request_deposit(
  self,
  compartment_id: Int,
  bars: [(Str, Int, Int)],
  owner_id: Int? = none,
) -> Reply {
  listed = bars.map(((serial, gross_mg, fineness_ppm)) => NewBar { serial, gross_mg, fineness_ppm })
  body = in_name_of(owner_id).put("compartment_id", compartment_id).put("bars", listed)
  @officer.post("/deposits", body.finish())
}

data Seal is json.Json { compartment_id: Int, old_seal: Text?, new_seal: Text }

// Each seal is its compartment, its old number and its new one.
pub fn seals_json(seals: [(Int, Text?, Text)]) -> Text {
  json.encode(seals.map(((compartment_id, old_seal, new_seal)) => Seal {
    compartment_id,
    old_seal,
    new_seal,
  }))
}

// Confirms a move.
pub fn report(custodian: TestClient, move_id: Int, seals: [(Int, Text?, Text)]) -> Reply {
  custodian.post("/moves/{move_id}/confirmations", "\{\"seals\":{seals_json(seals)}}")
}

// Has two custodians confirm a move. The seal that move 4 puts on compartment 2 is M4-C2.
pub fn Vault.complete(self, requested: Reply) {
  expect requested.status() == 201
  id = requested.int_at("id")
  seals = List.filled_by(requested.int_at("opens.size"), i => {
    compartment_id = requested.int_at("opens.{i}")
    compartment = @cy.get("/compartments/{compartment_id}")
    old_seal = if compartment.contains(`"seal":`) {
      some(compartment.text_at("seal"))
    } else {
      none
    }

    Seal { compartment_id, old_seal, new_seal: "M{id}-C{compartment_id}" }
  })

  body = json.object().put("seals", seals).finish()
  _ = @cy.post("/moves/{id}/confirmations", body)
  expect @di.post("/moves/{id}/confirmations", body).text_at("outcome") == "completed"
}

pub fn request_cancel(caller: TestClient, move_id: Int) -> Reply {
  caller.post("/moves/{move_id}/cancel", "")
}

// Has the officer cancel a pending move.
pub fn Vault.cancel(self, move_id: Int) {
  reply = request_cancel(@officer, move_id)
  expect reply.status() == 200 and reply.text_at("cancel_reason") == "by_request"
}

// Puts bars of pure gold in a compartment. They're given the next ids, in order.
pub fn Vault.deposit(self, compartment_id: Int, weights: [Int]) {
  bars = List.filled_by(weights.size, i => NewBar {
    serial: "C{compartment_id}-{i}-{weights[i]}",
    gross_mg: weights[i],
    fineness_ppm: 1_000_000,
  })

  body = json.object().put("compartment_id", compartment_id).put("bars", bars)
  @complete(@officer.post("/deposits", body.finish()))
}

pub fn Vault.request_transfer(self, compartment_id: Int, ids: [Int]) -> Reply {
  body = json.object().put("compartment_id", compartment_id).put("bar_ids", ids)
  @officer.post("/transfers", body.finish())
}

pub fn Vault.request_reseal(self, compartment_id: Int) -> Reply {
  @officer.post("/reseals", json.object().put("compartment_id", compartment_id).finish())
}

pub fn Vault.dispute(self, bar_id: Int) -> Reply {
  @cy.post("/bars/{bar_id}/disputes", `{"reason":"The stamp looks wrong"}`)
}

pub fn Vault.resolve(self, dispute_id: Int) -> Reply {
  @auditor.post("/disputes/{dispute_id}/resolve", `{"resolution":"The refiner confirmed it"}`)
}

pub fn Vault.request_withdrawal(
  self,
  requested_mg: Int,
  tolerance_mg: Int,
  owner_id: Int? = none,
) -> Reply {
  body =
    in_name_of(owner_id).put("recipient", "Bank of Ruritania").put("requested_mg", requested_mg)
  @officer.post("/withdrawals", body.put("tolerance_mg", tolerance_mg).finish())
}

pub fn Vault.request_handover(
  self,
  owner_id: Int,
  new_owner_id: Int,
  requested_mg: Int,
  tolerance_mg: Int,
) -> Reply {
  body = in_name_of(owner_id).put("new_owner_id", new_owner_id).put("requested_mg", requested_mg)
  @officer.post("/handovers", body.put("tolerance_mg", tolerance_mg).finish())
}

pub fn Vault.request_handover_of(self, owner_id: Int, new_owner_id: Int, ids: [Int]) -> Reply {
  body = in_name_of(owner_id).put("new_owner_id", new_owner_id).put("bar_ids", ids)
  @officer.post("/handovers", body.finish())
}

pub fn id_of(reply: Reply) -> Int { reply.int_at("id") }

pub fn bar_ids(move: Reply) -> List<Int> {
  List.filled_by(move.int_at("bars.size"), i => move.int_at("bars.{i}.id"))
}

pub fn Vault.retest(self, bar_id: Int, gross_mg: Int, fineness_ppm: Int) -> Reply {
  body = json.object().put("gross_mg", gross_mg).put("fineness_ppm", fineness_ppm)
  @assayer.post("/bars/{bar_id}/retests", body.finish())
}

pub fn Vault.correct(self, bar_id: Int, refiner: Str, serial: Str) -> Reply {
  body = json.object().put("refiner", refiner).put("serial", serial).put("reason", "Typed wrongly")
  @officer.post("/bars/{bar_id}/corrections", body.finish())
}

pub const house = 1
pub const north = 2
pub const south = 3

// Starts an empty vault that has those three depositors.
pub fn with_north_and_south(scene: fn(Vault)) {
  with_vault(vault => {
    for name in ["North", "South"] { expect vault.add_depositor(name).status() == 201 }
    scene(vault)
  })
}

// Puts a bar of 12 kg of pure gold in compartment 1, and returns its id.
pub fn Vault.deposit_bar(self, serial: Str, owner_id: Int) -> Int {
  deposit = @request_deposit(1, [(serial, 12_000_000, 1_000_000)], owner_id)
  @complete(deposit)
  bar_ids(deposit)[0]
}

// The ids of the bars of `with_depositors`.
pub const n1 = 1
pub const n2 = 2
pub const s1 = 3
pub const h1 = 4

// Moves 1 to 3 bring North's bars N1 and N2 and South's S1 into compartment 1, and House's H1
// into 2.
pub fn with_depositors(scene: fn(Vault)) {
  with_north_and_south(vault => {
    norths = [("N1", 12_000_000, 999_000), ("N2", 12_500_000, 996_000)]
    vault.complete(vault.request_deposit(1, norths, north))
    vault.complete(vault.request_deposit(1, [("S1", 12_400_000, 999_900)], south))
    vault.complete(vault.request_deposit(2, [("H1", 11_000_000, 995_000)]))
    scene(vault)
  })
}

// The routes that take `?on=`.
pub const dated_paths: List<Text> = [
  "/vault", "/compartments", "/compartments/1", "/compartments/1/bars", "/depositors",
  "/depositors/1", "/depositors/1/bars",
]

// One field of each of a page's items.
pub fn column(page: Reply, field: Str) -> List<Int> {
  List.filled_by(page.int_at("items.size"), i => page.int_at("items.{i}.{field}"))
}

pub fn Vault.totals_by_depositor(self) -> List<Int> {
  column(@cy.get("/depositors"), "totals.pure_mg")
}

// Returns a statement's opening figure, its items and its closing figure. Each item is its kind,
// the id of its move or retest, its change and its balance. They're read in short pages.
pub fn statement(auditor: TestClient, owner_id: Int, from: Str, to: Str) -> (Int, List<Text>, Int) {
  path = "/depositors/{owner_id}/statement?from={from}&to={to}&limit=3"
  var page = auditor.get(path), items = List<Text>()
  figures = (page.int_at("opening_mg"), page.int_at("closing_mg"))
  var balance_mg = figures.0
  loop {
    expect (page.int_at("opening_mg"), page.int_at("closing_mg")) == figures
    for i, change_mg in column(page, "change_mg") {
      kind = page.text_at("items.{i}.kind")
      id = page.int_at(if kind == "retest" { "items.{i}.retest_id" } else { "items.{i}.move_id" })
      balance_mg += change_mg
      expect page.int_at("items.{i}.balance_mg") == balance_mg
      items.push("{kind} {id} {change_mg} {balance_mg}")
    }

    next = json.parse(page.body).at("next").opt_text() else break
    page = auditor.get("{path}&after={next}")
  }

  expect balance_mg == figures.1
  (figures.0, items, figures.1)
}
