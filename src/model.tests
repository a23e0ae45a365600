// A plain model of the vault, written from the spec, which random_runs.tests drives. Each step
// sends the server a request, and expects the model's answer.
//
// It takes only ids from the server's replies, and uses none of the server's code, so that one slip
// can't change both.
import json
import random
import server/scenarios { Reply }
import ./helpers {
  Vault, bar_ids, column, house, id_of, issue_token, refusal, report, request_cancel,
}

// ## What it keeps

pub data ModelBar {
  serial: Text,
  owner_id: Int? = none,
  compartment_id: Int? = none,
  gross_mg: Int,
  fineness_ppm: Int,
  disputes: List<Int> = [],
}

fn ModelBar.pure_mg(self) -> Int { @gross_mg * @fineness_ppm / 1_000_000 }

fn random_bar(serial: Str, edit rng: random.Rng) -> ModelBar {
  ModelBar { serial, gross_mg: 1_000 + rng.below(300), fineness_ppm: 900_000 + rng.below(100_000) }
}

pub type Report = List<(Int, Text?, Text)>

pub data ModelMove {
  bar_ids: List<Int>,
  to: Int?,
  owner_id: Int? = none,              // Whose bars it takes, if it's a withdrawal or a handover.
  new_owner_id: Int? = none,          // Whose they become, if it's a deposit or a handover.
  allowed: (Int, Int)? = none,        // The least and the most that a move by amount may have.
  reports: Map<Int, Report> = Map(),  // Those that count, by their custodian's id.
}

fn ModelMove.is_handover(self) -> Bool { @owner_id is not none and @new_owner_id is not none }

// `token` counts the custodian's tokens from 0.
pub data KeptReport { move_id: Int, custodian_id: Int, token: Int, seals: Report, outcome: Text }

pub data ModelEntry { owner_id: Int, text: Text }

pub data ModelCorrection { bar_id: Int, old_serial: Text, serial: Text }

// Something that a run has come across. Each run lists those that it needs, so that it can't pass
// by being dull.
pub type Event =
  | report_kept(outcome: Text)
  | out_of_tries(would_have_been: Text)
  | refused(code: Text)
  | canceled(reason: Text)
  | retest_withdrew_report
  | gold_left
  | gold_changed_hands
  | bar_came_back
  | bar_displaced
  | stamp_used_again
  | stamp_was_on_disputed_bar
  | stamp_was_another_depositors

pub data Model {
  bars: Map<Int, ModelBar> = Map(),
  arrived: Set<Int> = Set(),    // The bars that have ever been in the vault.
  displaced: Set<Int> = Set(),  // Those that never were, and whose stamp another has taken.
  pending: Map<Int, ModelMove> = Map(),
  seals: Map<Int, Text> = Map(),
  depositor_ids: List<Int> = [house],
  custodian_ids: List<Int> = [3, 4, 5],
  reissued: List<Int> = [],  // An account's id, for each time that its token was replaced.
  entries: List<ModelEntry> = [],
  corrections: List<ModelCorrection> = [],
  requested: Map<Int, List<Text>> = Map(),  // The serial numbers that each move was requested with.
  kept: List<KeptReport> = [],
  seen: Set<Event> = Set(),
}

// ## What follows from that

fn Model.move_of(self, bar_id: Int) -> Int? {
  @pending.keys().first_where(id => @pending[id].bar_ids.has(bar_id))
}

fn Model.undisplaced_ids(self) -> List<Int> { @bars.keys().filter(id => not @displaced.has(id)) }

fn Model.keeps_its_stamp(self, id: Int) -> Bool { @arrived.has(id) or @move_of(id) is not none }

fn Model.held_in(self, compartment_ids: [Int]) -> List<Int> {
  @bars.keys().filter(id => @bars[id].compartment_id is some(at) and compartment_ids.has(at))
}

fn Model.owned_by(self, owner_id: Int) -> List<Int> {
  @held_in([1, 2, 3]).filter(id => @bars[id].owner_id == owner_id)
}

fn Model.free_in(self, compartment_ids: [Int], owner_id: Int) -> List<Int> {
  @held_in(compartment_ids).filter(id => {
    @bars[id].owner_id == owner_id and @move_of(id) is none and @bars[id].disputes.is_empty()
  })
}

fn Model.pure_mg(self, bar_ids: [Int]) -> Int { bar_ids.sum(id => @bars[id].pure_mg()) }

fn Model.total_of(self, owner_id: Int) -> Int { @pure_mg(@owned_by(owner_id)) }

fn Model.opens(self, move: ModelMove) -> List<Int> {
  if move.is_handover() { [] } else { @compartments_of(move) }
}

fn Model.compartments_of(self, move: ModelMove) -> List<Int> {
  [1, 2, 3].filter(at => move.to == at or move.bar_ids.any(id => @bars[id].compartment_id == at))
}

// Why the move can't go ahead, or none if it can.
fn Model.cancel_reason(self, move: ModelMove) -> Text? {
  if move.owner_id is none { return none }
  if move.allowed is some((least, most)) {
    if not least <= @pure_mg(move.bar_ids) <= most { return "out_of_tolerance" }
    if move.bar_ids.any(id => @bars[id].pure_mg() == 0) { return "bar_has_no_gold" }
  }

  if move.bar_ids.all(id => @bars[id].disputes.is_empty()) { none } else { "bar_disputed" }
}

// The fewest compartments, and then the smallest difference, of all sets of free bars that fit.
fn Model.best_selection(self, owner_id: Int, wanted: Int, tolerance: Int) -> (Int, Int)? {
  pools: List<List<Int>> = [[1], [2], [3], [1, 2], [1, 3], [2, 3], [1, 2, 3]]
  pools
    .filter_map(pool => {
      var sums = Set.of([0])
      for id in @free_in(pool, owner_id) {
        sums.extend(
          sums.map(sum => sum + @bars[id].pure_mg()).filter(sum => sum <= wanted + tolerance)
        )
      }

      (pool.size, try sums.map(sum => (sum - wanted).abs()).filter(off => off <= tolerance).min())
    })
    .min()
}

fn Model.is_out_of_tries(self, move_id: Int, custodian_id: Int) -> Bool {
  told = @kept.filter(each => each.move_id == move_id and each.custodian_id == custodian_id)
  told.count(each => each.outcome == "seals_disagree") >= 3
}

// Why custodians who were sent for this bar by that serial number might fetch the wrong one.
fn Model.mistaken_for(self, id: Int, serial: Str) -> Event? {
  for other in @held_in([1, 2, 3]) {
    had_it = @corrections.any(each => each.bar_id == other and each.old_serial == serial)
    if other == id or not had_it { continue }
    if @bars[other].owner_id != @bars[id].owner_id { return :stamp_was_another_depositors }
    if not @bars[other].disputes.is_empty() { return :stamp_was_on_disputed_bar }
  }

  none
}

// ## Requesting and canceling moves

pub fn Model.add_depositor(edit self, vault: Vault, name: Str) {
  @depositor_ids.push(id_of(vault.add_depositor(name)))
}

fn Model.any_depositor(self, edit rng: random.Rng) -> Int {
  @depositor_ids[rng.below(@depositor_ids.size)]
}

fn totals_json(bars: [ModelBar]) -> Text {
  json.object()
    .put("bar_count", bars.size)
    .put("gross_mg", bars.sum(bar => bar.gross_mg))
    .put("pure_mg", bars.sum(bar => bar.pure_mg()))
    .finish()
}

fn serials_in(move: Reply) -> List<Text> {
  List.filled_by(move.int_at("bars.size"), i => move.text_at("bars.{i}.serial"))
}

fn Model.add_move(edit self, reply: Reply, take move: ModelMove) {
  expect reply.status() == 201 and bar_ids(reply) == move.bar_ids.sorted()
  expect reply.json_at("totals") == totals_json(move.bar_ids.map(id => @bars[id]))
  expect reply.json_at("opens") == json.encode(@opens(move))
  serials = move.bar_ids.sorted().map(id => @bars[id].serial)
  expect serials_in(reply) == serials
  @requested[reply.int_at("id")] = serials
  @pending[reply.int_at("id")] = move
}

// Requests a handover if there's a new owner, and otherwise a withdrawal.
pub fn Model.request_amount(
  edit self,
  vault: Vault,
  owner_id: Int,
  new_owner_id: Int?,
  edit rng: random.Rng,
  tolerance_limit: Int = 150,
) {
  free = @free_in([1, 2, 3], owner_id)

  // Some requests are a milligram more than the free bars can meet.
  tolerance = rng.below(tolerance_limit)
  wanted = if rng.below(5) == 0 and free.size <= 6 {
    @pure_mg(free) + tolerance + 1
  } else {
    1_000 + rng.below(2_500)
  }

  reply = match new_owner_id {
    some(payee_id) => vault.request_handover(owner_id, payee_id, wanted, tolerance)
    none => vault.request_withdrawal(wanted, tolerance, owner_id)
  }

  best = @best_selection(owner_id, wanted, tolerance) else {
    code = if @pure_mg(free) < wanted - tolerance { "not_enough_gold" } else { "no_selection" }
    expect refusal(reply) == "409 {code}"
    @seen.add(:refused(code))
    return
  }

  expect reply.status() == 201
  move = ModelMove {
    bar_ids: bar_ids(reply),
    to: none,
    owner_id,
    new_owner_id,
    allowed: (wanted - tolerance, wanted + tolerance),
  }

  over = @pure_mg(move.bar_ids) - wanted
  expect @cancel_reason(move) is none and move.bar_ids.all(id => free.has(id))
  expect (@compartments_of(move).size, over.abs()) == best and reply.int_at("difference_mg") == over
  @add_move(reply, move)
}

fn Model.withdraw(edit self, vault: Vault, edit rng: random.Rng) {
  @request_amount(vault, @any_depositor(edit rng), none, edit rng)
}

fn Model.hand_over(edit self, vault: Vault, edit rng: random.Rng) {
  owner_id = @any_depositor(edit rng)
  new_owner_id = rng.choice(@depositor_ids.filter(id => id != owner_id)) else return
  if rng.below(2) == 0 {
    return @request_amount(vault, owner_id, new_owner_id, edit rng)
  }

  ids = Set.of([
    rng.choice(@owned_by(owner_id)) else return,
    rng.choice(@held_in([1, 2, 3])) else return,
  ]).keys()
  reply = vault.request_handover_of(owner_id, new_owner_id, ids)
  code = if ids.any(id => @move_of(id) is not none) {
    "bar_reserved"
  } else if ids.any(id => @bars[id].owner_id != owner_id) {
    "wrong_owner"
  } else if ids.any(id => not @bars[id].disputes.is_empty()) {
    "bar_disputed"
  } else {
    return @add_move(reply, ModelMove { bar_ids: ids, to: none, owner_id, new_owner_id })
  }

  expect refusal(reply) == "409 {code}"
}

pub fn Model.deposit(edit self, vault: Vault, edit rng: random.Rng) {
  var arriving = List.filled_by(1 + rng.below(3), i => random_bar("S{@bars.size + i}", edit rng))
  outside =
    @undisplaced_ids().filter(id => @bars[id].compartment_id is none and @move_of(id) is none)
  returning = if rng.below(2) == 0 { rng.choice(outside) } else { none }
  if returning is some(id) { arriving.push(random_bar(@bars[id].serial, edit rng)) }

  to = 1 + rng.below(3)
  owner_id = @any_depositor(edit rng)
  listed = arriving.map(bar => (bar.serial[..], bar.gross_mg, bar.fineness_ppm))
  reply = vault.request_deposit(to, listed, owner_id)
  expect reply.int_at("bars.size") == arriving.size
  for i, id in bar_ids(reply) {
    serial = reply.text_at("bars.{i}.serial")
    expect @bars.has(id) == (id == returning)
    @bars[id] = arriving.first_where(bar => bar.serial == serial) else panic("{serial} wasn't sent")
  }

  if returning is some(id) {
    expect bar_ids(reply).has(id)
    @seen.add(:bar_came_back)
  }

  @add_move(reply, ModelMove { bar_ids: bar_ids(reply), to, new_owner_id: owner_id })
}

pub fn Model.transfer(edit self, vault: Vault, edit rng: random.Rng) {
  held = @held_in([1, 2, 3])
  ids = Set.of([rng.choice(held) else return, rng.choice(held) else return]).keys()
  to = 1 + rng.below(3)
  reply = vault.request_transfer(to, ids)
  if ids.all(id => @move_of(id) is none and @bars[id].compartment_id != to) {
    @add_move(reply, ModelMove { bar_ids: ids, to })
  } else {
    expect reply.status() == 409
  }
}

pub fn Model.cancel(edit self, vault: Vault, edit rng: random.Rng) {
  id = rng.choice(@pending.keys()) else return
  expect request_cancel(vault.cy, id).text_at("cancel_reason") == "by_request"
  _ = @pending.swap_remove(id)
}

// ## Reports

pub fn Model.confirm(edit self, vault: Vault, edit rng: random.Rng) {
  id = rng.choice(@pending.keys()) else return
  custodian_id = rng.choice(@custodian_ids) else panic("there are custodians")
  opens = @opens(@pending[id])
  misread = if rng.below(6) == 0 { rng.choice(opens) } else { none }
  seals: Report = opens.map(at => {
    (at, @seals.get(at), if at == misread { "M{id}-X{at}" } else { "M{id}-C{at}" })
  })

  @send_report(vault, id, custodian_id, seals, edit rng)
}

// Sends a report whose new seals are often misread, and which sometimes has a wrong old one.
pub fn Model.confirm_carelessly(edit self, vault: Vault, edit rng: random.Rng) {
  id = rng.choice(@pending.keys()) else return
  custodian_id = rng.choice(@custodian_ids) else panic("there are custodians")
  var seals: Report = @opens(@pending[id]).map(at => (at, @seals.get(at), "M{id}-C{at}"))
  if rng.below(3) > 0 {
    edit seal = seals[rng.below(seals.size)]
    seal.2 = "M{id}-X{rng.below(9)}"
  }

  if rng.below(5) == 0 {
    edit seal = seals[rng.below(seals.size)]

    // It's a stranger's, or missing, or the one that another move is about to put there.
    other = rng.choice(@pending.keys()) else panic("this move is pending")
    found: List<Text?> = ["X-9", none, "M{other}-C{seal.0}"]
    seal.1 = found[rng.below(3)]
    if @seals.get(seal.0) is some(used) and seal.1 != used and rng.below(3) == 0 { seal.2 = used }
  }

  @send_report(vault, id, custodian_id, seals, edit rng)
  if @custodian_ids.all(each => @is_out_of_tries(id, each)) {
    vault.cancel(id)
    _ = @pending.swap_remove(id)
  }
}

fn Model.send_report(
  edit self,
  vault: Vault,
  id: Int,
  custodian_id: Int,
  seals: Report,
  edit rng: random.Rng,
) {
  move = copy @pending[id]
  others = @custodian_ids.filter(other => other != custodian_id and move.reports.has(other))
  agreeing = others.first_where(other => move.reports[other] == seals)
  is_warning = seals.any(((at, old_seal, _)) => old_seal != @seals.get(at))
  outcome = if is_warning {
    "wrong_old_seal"
  } else if agreeing is not none {
    "completed"
  } else if others.is_empty() {
    "awaiting_second_custodian"
  } else {
    "seals_disagree"
  }

  custodian = [vault.cy, vault.di, vault.ed][custodian_id - 3]
  reply = report(custodian, id, if rng.below(2) == 0 { seals } else { seals.reversed() })
  if not is_warning and @is_out_of_tries(id, custodian_id) {
    expect refusal(reply) == "409 too_many_tries"
    @seen.add(:out_of_tries(outcome))
    return
  }

  expect reply.text_at("outcome") == outcome
  @seen.add(:report_kept(outcome))
  token = @reissued.count(each => each == custodian_id)
  @kept.push(KeptReport { move_id: id, custodian_id, token, seals, outcome })
  if is_warning {
    _ = @pending[id].reports.swap_remove(custodian_id)
    return
  }

  first_id = agreeing else {
    @pending[id].reports[custodian_id] = seals
    return
  }

  expect reply.int_at("move.first_custodian_id") == first_id
  expect reply.int_at("move.second_custodian_id") == custodian_id
  expect reply.json_at("move.totals") == totals_json(move.bar_ids.map(bar => @bars[bar]))
  _ = @pending.swap_remove(id)
  for (at, _, number) in seals {
    @seals[at] = number
    for _, edit other in @pending {
      other.reports.retain((_, listed) => listed.all(seal => seal.0 != at))
    }
  }

  for bar in move.bar_ids {
    @arrived.add(bar)
    if not move.is_handover() { @bars[bar].compartment_id = move.to }
    if move.new_owner_id is some(owner_id) { @bars[bar].owner_id = owner_id }
  }

  moved_mg = @pure_mg(move.bar_ids)
  if move.owner_id is some(owner_id) {
    @enter(owner_id, if move.is_handover() { "handover" } else { "withdrawal" }, id, -moved_mg)
  }

  if move.new_owner_id is some(owner_id) {
    @enter(owner_id, if move.is_handover() { "handover" } else { "deposit" }, id, moved_mg)
  }

  if move.to is none {
    @seen.add(if move.is_handover() { :gold_changed_hands } else { :gold_left })
  }
}

// Notes what the owner's statement should say of a change that has just been made.
fn Model.enter(edit self, owner_id: Int, kind: Str, id: Int, change_mg: Int) {
  @entries.push(ModelEntry { owner_id, text: "{kind} {id} {change_mg} {@total_of(owner_id)}" })
}

pub fn Model.replace_token(edit self, edit vault: Vault, custodian_id: Int) {
  match custodian_id {
    3 => vault.cy = issue_token("cy", 3)
    4 => vault.di = issue_token("di", 4)
    else => vault.ed = issue_token("ed", 5)
  }

  @reissued.push(custodian_id)
  for _, edit move in @pending { _ = move.reports.swap_remove(custodian_id) }
}

// ## Retests, disputes and corrections

fn Model.retest(edit self, vault: Vault, id: Int, found: ModelBar) {
  at = @bars[id].compartment_id else panic("the bar is in the vault")
  before = copy self
  @bars[id].gross_mg = found.gross_mg
  @bars[id].fineness_ppm = found.fineness_ppm
  if @bars[id] != before.bars[id] and @move_of(id) is some(move) {
    if not @pending[move].reports.is_empty() { @seen.add(:retest_withdrew_report) }
    @pending[move].reports = Map()
  }

  reply = vault.retest(id, found.gross_mg, found.fineness_ppm)
  owner_id = @bars[id].owner_id else panic("a bar in the vault has an owner")
  expect reply.int_at("owner_id") == owner_id
  @enter(owner_id, "retest", reply.int_at("id"), @pure_mg([id]) - before.pure_mg([id]))
  for (name, ids) in [
    ("pure", [id][..]),
    ("compartment", @held_in([at])),
    ("vault", @held_in([1, 2, 3])),
  ] {
    expect reply.int_at("{name}_before_mg") == before.pure_mg(ids)
    expect reply.int_at("{name}_after_mg") == @pure_mg(ids)
  }
}

// Retests a bar, which is usually reserved. It often finds no gold, or too little to count, and
// sometimes the same figures, or others with the same pure content.
pub fn Model.retest_harshly(edit self, vault: Vault, edit rng: random.Rng) {
  held = @held_in([1, 2, 3])
  reserved = held.filter(id => @move_of(id) is not none)
  id = rng.choice(if rng.below(4) == 0 { held } else { reserved }) else return
  var found = copy @bars[id]
  match rng.below(6) {
    0 | 1 => found.fineness_ppm = rng.below(2)
    2 => found.gross_mg = 2 + rng.below(40)
    3 => found.fineness_ppm = max(found.fineness_ppm - rng.below(2), 0)
    else => found = random_bar("", edit rng)
  }

  @retest(vault, id, found)
  @expect_any_cancellation(vault, id)
}

// Disputes or retests a bar, which is often one that's reserved, or was chosen for an amount.
pub fn Model.doubt(edit self, vault: Vault, edit rng: random.Rng) {
  held = @held_in([1, 2, 3])
  reserved = held.filter(id => @move_of(id) is not none)
  chosen = @pending.values().filter(move => move.allowed is not none).flat_map(move => move.bar_ids)
  id = rng.choice([held, reserved, chosen][rng.below(3)]) else return
  if rng.below(2) == 0 {
    @bars[id].disputes.push(vault.dispute(id).int_at("id"))
  } else {
    @retest(vault, id, random_bar("", edit rng))
  }

  @expect_any_cancellation(vault, id)
}

pub fn Model.dispute_corrected(edit self, vault: Vault, edit rng: random.Rng) {
  held = @held_in([1, 2, 3])
  id = rng.choice(held.filter(bar => @corrections.any(each => each.bar_id == bar))) else return
  @bars[id].disputes.push(vault.dispute(id).int_at("id"))
  @expect_any_cancellation(vault, id)
}

fn Model.expect_any_cancellation(edit self, vault: Vault, bar_id: Int) {
  if @move_of(bar_id) is some(move) and @cancel_reason(@pending[move]) is some(reason) {
    expect vault.auditor.get("/moves/{move}").text_at("cancel_reason") == reason
    @seen.add(:canceled(reason))
    _ = @pending.swap_remove(move)
  }
}

// Corrects any bar on record, to a new serial number, one that's in use, or one that was freed.
pub fn Model.correct(edit self, vault: Vault, edit rng: random.Rng) {
  id = rng.choice(@bars.keys()) else return
  in_use = @bars.values().map(bar => bar.serial)
  unused: List<Text> = ["K{@corrections.size}"]
  freed = @corrections.map(each => each.old_serial)
  serial = rng.choice([unused, in_use, freed][rng.below(3)]) else return
  holders = @undisplaced_ids().filter(other => @bars[other].serial == serial)
  reply = vault.correct(id, "RAND", serial)
  code = if @bars[id].compartment_id is none {
    "bar_not_in_vault"
  } else if @move_of(id) is not none {
    "bar_reserved"
  } else if holders.any(other => @keeps_its_stamp(other)) {
    "stamp_taken"
  } else if @mistaken_for(id, serial) is some(why) {
    @seen.add(why)
    "stamp_taken"
  } else {
    expect reply.status() == 201
    if freed.has(serial) { @seen.add(:stamp_used_again) }
    @corrections.push(ModelCorrection { bar_id: id, old_serial: @bars[id].serial, serial })
    @bars[id].serial = serial
    @displaced.extend(holders)
    if not holders.is_empty() { @seen.add(:bar_displaced) }
    expect column(vault.cy.get("/bars?serial={serial}"), "id") == [id]
    return
  }

  expect refusal(reply) == "409 {code}"
  @seen.add(:refused(code))
}

// ## An ordinary day's mix of steps

pub fn Model.act(edit self, vault: Vault, edit rng: random.Rng) {
  match rng.below(30) {
    0 | 1 => @deposit(vault, edit rng)
    2..=5 => @withdraw(vault, edit rng)
    6 => @transfer(vault, edit rng)
    7..=9 => @doubt(vault, edit rng)
    10 => if rng.choice(@bars.keys().filter(id => not @bars[id].disputes.is_empty())) is some(id) {
      dispute = @bars[id].disputes.remove(0)
      expect vault.resolve(dispute).status() == 200
    }
    11 => if rng.below(2) == 0 {
      to = 1 + rng.below(3)
      @add_move(vault.request_reseal(to), ModelMove { bar_ids: [], to })
    } else {
      @cancel(vault, edit rng)
    }
    12..=14 => @hand_over(vault, edit rng)
    else => @confirm(vault, edit rng)
  }

  listed = vault.auditor.get("/moves?status=pending")
  expect List.filled_by(listed.int_at("items.size"), i => listed.int_at("items.{i}.id"))
    == @pending.keys().sorted()
}

// ## Checks at the end of a day or a run

pub fn Model.expect_books(self, vault: Vault, query: Str) {
  expect vault.auditor.get("/vault{query}").body
    == totals_json(@held_in([1, 2, 3]).map(id => @bars[id]))

  compartments = vault.auditor.get("/compartments{query}")
  for at in 1..=3 {
    held = @held_in([at]).sorted()
    listed = vault.auditor.get("/compartments/{at}/bars{query}")
    expect listed.int_at("items.size") == held.size
    for i, id in held {
      bar = @bars[id]
      expect listed.int_at("items.{i}.id") == id
        and listed.text_at("items.{i}.serial") == bar.serial
        and listed.int_at("items.{i}.owner_id") == bar.owner_id
      expect ["gross_mg", "fineness_ppm", "pure_mg"].map(
        name => listed.int_at("items.{i}.assay.{name}")
      ) == [bar.gross_mg, bar.fineness_ppm, bar.pure_mg()]
    }

    shown = vault.auditor.get("/compartments/{at}{query}")
    expect shown.body == compartments.json_at("items.{at - 1}")
    expect shown.json_at("totals") == totals_json(held.map(id => @bars[id]))
    expect json.parse(shown.body).at("seal").opt_text() == @seals.get(at)
  }

  depositors = vault.auditor.get("/depositors{query}")
  expect column(depositors, "id") == @depositor_ids
  for i, owner_id in @depositor_ids {
    owned = @owned_by(owner_id).sorted()
    listed = vault.auditor.get("/depositors/{owner_id}/bars{query}")
    expect column(listed, "id") == owned
    for at, id in owned {
      expect listed.text_at("items.{at}.serial") == @bars[id].serial
    }

    expect column(listed, "compartment_id") == owned.filter_map(id => @bars[id].compartment_id)
    expect column(listed, "assay.pure_mg") == owned.map(id => @bars[id].pure_mg())

    shown = vault.auditor.get("/depositors/{owner_id}{query}")
    expect shown.body == depositors.json_at("items.{i}")
    expect shown.json_at("totals") == totals_json(owned.map(id => @bars[id]))
  }
}

// `days` has the model as each date ended, from the day before the first.
pub fn expect_statements(vault: Vault, days: [Model], from: Int, to: Int) {
  (opening, closing) = (days[from - 1], days[to])
  for owner_id in days[days.size - 1].depositor_ids {
    items = closing.entries[opening.entries.size..].filter(entry => entry.owner_id == owner_id)
    expect helpers.statement(vault.auditor, owner_id, "2027-03-0{from}", "2027-03-0{to}")
      == (opening.total_of(owner_id), items.map(entry => entry.text), closing.total_of(owner_id))
  }
}

// Every correction is on record, and none has changed a move or left two bars with one stamp.
pub fn Model.expect_corrections(self, vault: Vault) {
  known = vault.auditor.get("/bars")
  ids = column(known, "id")
  expect ids == @undisplaced_ids().sorted()
  expect Set.of(List.filled_by(ids.size, i => known.text_at("items.{i}.serial"))).size == ids.size

  for id, _ in @bars {
    listed = vault.auditor.get("/bars/{id}/corrections")
    shown = List.filled_by(listed.int_at("items.size"), i => ModelCorrection {
      bar_id: listed.int_at("items.{i}.bar_id"),
      old_serial: listed.text_at("items.{i}.old_serial"),
      serial: listed.text_at("items.{i}.serial"),
    })

    expect shown == @corrections.filter(each => each.bar_id == id)
  }

  for id, serials in @requested {
    expect serials_in(vault.auditor.get("/moves/{id}")) == serials
  }
}

// Auditors see every token, and every report that was kept, whether or not it still counts.
pub fn Model.expect_record(self, vault: Vault) {
  issued = Map.of(@custodian_ids, id => {
    listed = vault.auditor.get("/accounts/{id}/tokens")
    expect listed.int_at("items.size") == 1 + @reissued.count(each => each == id)
    (id, List.filled_by(listed.int_at("items.size"), i => listed.text_at("items.{i}.issued_at")))
  })

  for id in Set.of(@kept.map(each => each.move_id)) {
    listed = vault.auditor.get("/moves/{id}/confirmations")
    kept = @kept.filter(each => each.move_id == id)
    expect listed.int_at("items.size") == kept.size
    for i, each in kept {
      expect listed.int_at("items.{i}.custodian_id") == each.custodian_id
      expect listed.json_at("items.{i}.seals") == helpers.seals_json(each.seals)
      expect listed.text_at("items.{i}.outcome") == each.outcome
      expect listed.text_at("items.{i}.token_issued_at") == issued[each.custodian_id][each.token]
    }
  }
}

pub fn Model.expect_seen(self, events: [Event]) {
  expect events.filter(event => not @seen.has(event)) == []
}
