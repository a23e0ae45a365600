// Tests of the whole service: long random histories, generated requests, and failures.
import keys
import random
import sim
import server/access_test { Customer }
import server/request_search
import server/scenarios { day, move_clock }
import server/test_db
import ./helpers { Vault, bar_ids, hire_staff, report, with_server, with_vault }

with scenarios, Keys, keys.KeyChecks = helpers.test_keys()

// A plain model of the vault, written from the spec. It takes only ids from the server's replies.
data ModelBar { compartment_id: Int?, pure_mg: Int, disputes: List<Int> = [] }

data ModelMove {
  bar_ids: List<Int>,
  to: Int?,
  allowed: (Int, Int)? = none,  // The least and the most that a withdrawal may deliver.
  confirmed_by: Set<Int> = Set(),
}

data Model {
  bars: Map<Int, ModelBar> = Map(),
  pending: Map<Int, ModelMove> = Map(),
  seals: Map<Int, Text> = Map(),
}

fn Model.move_of(self, bar_id: Int) -> Int? {
  @pending.keys().first_where(id => @pending[id].bar_ids.has(bar_id))
}

fn Model.is_deliverable(self, move: ModelMove) -> Bool {
  (least, most) = move.allowed else return true
  least <= move.bar_ids.sum(id => @bars[id].pure_mg) <= most
    and move.bar_ids.all(id => @bars[id].disputes.is_empty())
}

fn Model.withdraw(edit self, vault: Vault, wanted: Int, tolerance: Int) {
  reply = vault.request_withdrawal(wanted, tolerance)
  if reply.status() == 409 { return }
  move = ModelMove {
    bar_ids: bar_ids(reply),
    to: none,
    allowed: (wanted - tolerance, wanted + tolerance),
  }

  expect @is_deliverable(move)
  expect move.bar_ids.all(id => @move_of(id) is none and @bars[id].compartment_id is not none)
  @pending[reply.int_at("id")] = move
}

fn Model.confirm(edit self, vault: Vault, id: Int, custodian: Int) {
  var move = @pending[id]
  opens = Set.of(
    move.bar_ids.filter_map(bar => @bars[bar].compartment_id) + [move.to].filter_map(to => to)
  ).keys()
  numbers = opens.map(at => "M{id}-C{at}")
  seals: List<(Int, Text?, Text)> =
    List.filled_by(opens.size, i => (opens[i], @seals.get(opens[i]), numbers[i]))
  expect report([vault.cy, vault.di, vault.ed][custodian], id, seals).status() == 200
  move.confirmed_by.add(custodian)
  if move.confirmed_by.size < 2 {
    @pending[id] = move
    return
  }

  _ = @pending.swap_remove(id)
  for i, at in opens { @seals[at] = numbers[i] }

  // A report is out of date once a seal that it names has been replaced.
  for other in @pending.keys() {
    if @pending[other].to is some(to) and opens.has(to)
        or @pending[other].bar_ids.any(
          bar => @bars[bar].compartment_id is some(at) and opens.has(at)
        ) {
      @pending[other].confirmed_by = Set()
    }
  }

  for bar in move.bar_ids { @bars[bar].compartment_id = move.to }
}

fn Model.act_on_bar(edit self, vault: Vault, edit rng: random.Rng) {
  id = rng.choice(@bars.keys().filter(id => @bars[id].compartment_id is not none)) else return
  match rng.below(4) {
    0 => {
      to = 1 + rng.below(3)
      reply = vault.request_transfer(to, [id])
      expect (reply.status() == 201) == (@move_of(id) is none and @bars[id].compartment_id != to)
      if reply.status() == 201 {
        @pending[reply.int_at("id")] = ModelMove { bar_ids: [id], to }
      }
    }
    1 => @bars[id].disputes.push(vault.dispute(id).int_at("id"))
    2 => if @bars[id].disputes.pop() is some(dispute) {
      expect vault.resolve(dispute).status() == 200
    }
    else => {
      (gross, fineness) = (1_000 + rng.below(300), 900_000 + rng.below(100_000))
      @bars[id].pure_mg = gross * fineness / 1_000_000
      total = @bars.values().filter(bar => bar.compartment_id is not none).sum(bar => bar.pure_mg)
      expect vault.retest(id, gross, fineness).int_at("vault_after_mg") == total
    }
  }

  if @move_of(id) is some(move) and not @is_deliverable(@pending[move]) {
    _ = @pending.swap_remove(move)
  }
}

fn Model.act(edit self, vault: Vault, edit rng: random.Rng) {
  match rng.below(12) {
    0 | 1 => {
      (to, gross, fineness) =
        (1 + rng.below(3), 1_000 + rng.below(300), 900_000 + rng.below(100_000))
      reply = vault.request_deposit(to, [("S{@bars.size}", gross, fineness)])
      @bars[reply.int_at("bars.0.id")] = ModelBar {
        compartment_id: none,
        pure_mg: gross * fineness / 1_000_000,
      }

      @pending[reply.int_at("id")] = ModelMove { bar_ids: bar_ids(reply), to }
    }
    2 => @withdraw(vault, 1_100 * (1 + rng.below(2)), rng.below(200))
    3..=5 => @act_on_bar(vault, edit rng)
    else => @confirm(vault, rng.choice(@pending.keys()) else return, rng.below(3))
  }
}

fn Model.expect_books(self, vault: Vault, query: Str) {
  compartments = vault.auditor.get("/compartments{query}")
  for at in 1..=3 {
    listed = vault.auditor.get("/compartments/{at}/bars{query}")
    found = List.filled_by(
      listed.int_at("items.size"),
      i => (listed.int_at("items.{i}.id"), listed.int_at("items.{i}.assay.pure_mg")),
    )
    held = @bars.keys().filter(id => @bars[id].compartment_id == at)
    expect found == held.map(id => (id, @bars[id].pure_mg))
    expect compartments.int_at("items.{at - 1}.totals.pure_mg") == held.sum(id => @bars[id].pure_mg)
    if @seals.get(at) is some(seal) { expect compartments.text_at("items.{at - 1}.seal") == seal }
  }
}

test "after a random week, the books match a plain model for every day of it" {
  set_time_limit(120s)
  var rng = random.new(each(1, 2, 3))
  with_vault(vault => {
    var model = Model {}, days = List<Model>()
    for _ in 0..7 {
      for _ in 0..25 { model.act(vault, edit rng) }
      model.expect_books(vault, "")
      expect vault.auditor.get("/moves?status=pending").int_at("items.size") == model.pending.size
      days.push(model)
      move_clock(day)
    }

    for i, then in days { then.expect_books(vault, "?on=2027-03-0{i + 1}") }
  })
}

test "whatever fails during the last confirmation, a transfer happens whole and once" {
  set_time_limit(5m)
  with_vault(vault => {
    vault.deposit(1, [1_000, 2_000])
    _ = vault.request_transfer(2, [1, 2])
    seals: List<(Int, Text?, Text)> = [(1, "M1-C1", "X1"), (2, none, "X2")]
    _ = report(vault.cy, 2, seals)
    di = vault.di.with_header("idempotency-key", "k")
    _ = simulate(() => report(di, 2, seals))
    expect report(di, 2, seals).text_at("outcome") == "completed"
    expect vault.cy.get("/compartments/2").int_at("totals.pure_mg") == 3_000
    expect test_db.rows("select id from holding").size == 4
    expect test_db.rows("select id from seal").size == 3
  })
}

// Takes one bar through each kind of request, so that the search has examples to vary.
fn set_up(name: Str) -> Customer {
  vault = hire_staff("{name} ")
  [from, to] = ["A", "B"].map(letter => {
    vault.cy.post("/compartments", "\{\"name\":\"{name.upper_ascii()}-{letter}\"}").int_at("id")
  }) else panic("there are two")

  deposit = vault.request_deposit(from, [(name.upper_ascii(), 1_000, 995_000)])
  vault.complete(deposit)
  bar_id = bar_ids(deposit)[0]
  _ = vault.resolve(vault.dispute(bar_id).int_at("id"))
  _ = vault.retest(bar_id, 1_000, 999_000)
  vault.complete(vault.request_transfer(to, [bar_id]))

  // This leaves a withdrawal that one more custodian can complete.
  withdrawal = vault.request_withdrawal(1_000, 10)
  seal = vault.cy.get("/compartments/{to}").text_at("seal")
  _ = report(vault.cy, withdrawal.int_at("id"), [(to, seal, "{name.upper_ascii()}-LAST")])
  Customer { people: [vault.officer, vault.cy, vault.di, vault.assayer, vault.auditor] }
}

// Each seed takes about a minute on Postgres.
type Seed = u8 where it < 8

test "no generated request breaks a rule or gets a 500" (seed: Seed) {
  set_time_limit(5m)

  // The admin takes no part, since closing the others' accounts would end the search.
  for_admin = ["POST /accounts", "POST /accounts/:id/token", "DELETE /accounts/:id"]
  request_search.run(with_server, seed, set_up, except: for_admin, requests: 200)
}
