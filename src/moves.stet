// What all moves have in common. A move is pending from when an officer requests it until it's
// completed or canceled, and its bars are reserved for that long.
import error
import format { Flat }
import json { Json }
import sql { Row }
import server/db { Page, Tx }
import server/http
import server/row
import server/row_ids { Id }
import server/verbs { Verbs }
import ./access {
  Bars, Bearer, Caller, Compartments, MoveBars, Moves, OfficersAndCustodians, Turn, VaultStaff,
}
import ./bars { stamped_before }
import ./compartments
import ./gold { Assay, Demand, ToleranceMg, Totals, WantedMg }
import ./queries { Paging }

pub fn add_routes(edit router: http.Router<Bearer>) {
  router.query("GET /moves", list_moves)
  router.query("GET /moves/:id", show_move)
  router.change("POST /moves/:id/cancel", cancel_move)
}

pub type Kind = deposit | withdrawal | transfer | reseal | handover
pub Kind is Json
pub Kind is Row

pub type Status = pending | completed | canceled
pub Status is Json
pub Status is Row

pub type CancelReason = by_request | bar_disputed | out_of_tolerance | bar_has_no_gold
pub CancelReason is Json
pub CancelReason is Row

pub data Move {
  id: Id<Moves>,
  kind: Kind,
  status: Status,
  owner_id: Int?,      // Whose gold it is. A transfer or a reseal is in nobody's name.
  new_owner_id: Int?,  // Only a handover has this.
  // Where its bars go, or what's resealed. A withdrawal or a handover has none.
  compartment_id: Int?,
  recipient: Text?,         // Only a withdrawal has this.
  requested_mg: WantedMg?,  // A withdrawal has these two, and so does a handover by amount.
  tolerance_mg: ToleranceMg?,
  requested_by: Int,
  requested_at: Moment,
  ended_at: Moment?,
  first_custodian_id: Int?,
  second_custodian_id: Int?,
  canceled_by: Int?,
  cancel_reason: CancelReason?,
}

pub Move is Json
pub Move is Row

pub fn Move.demand(self) -> Demand? {
  Demand { pure_mg: try @requested_mg, tolerance_mg: try @tolerance_mg }
}

// One of a move's bars. `from_compartment_id` is none if it's coming into the vault.
pub data Line { id: Id<Bars>, refiner: Text, serial: Text, from_compartment_id: Int?, assay: Assay }
pub Line is Json
pub Line is Row

pub data AppliedSeal { compartment_id: Id<Compartments>, number: Text }
pub AppliedSeal is Json
pub AppliedSeal is Row

pub data MoveView {
  move: Flat<Move>,
  totals: Totals,
  difference_mg: Int?,  // How far its bars are over what was requested. It may be negative.
  opens: List<Int>,
  new_seals: List<AppliedSeal>,  // There are none until it's completed.
  bars: List<Line>,
}

pub MoveView is Json

pub data NewMove {
  kind: Kind,
  owner_id: Int? = none,
  new_owner_id: Int? = none,
  compartment_id: Int? = none,
  recipient: Text? = none,
  demand: Demand? = none,
}

pub data NewLine { bar_id: Int, from_compartment_id: Int?, assay: Assay }

data StoredLine is Row { move_id: Int, bar_id: Int, from_compartment_id: Int?, assay: Assay }

// Saves a pending move, which reserves its bars.
pub fn request(edit tx: Tx, turn: Turn, new: NewMove, lines: [NewLine]) -> MoveView {
  // It reserves all of the bars that it's given, and no others.
  claim if succeeds { Tx.insert_all<MoveBars, sql.Everyone, StoredLine> returned _ }
  claim before Tx.insert_all<MoveBars, sql.Everyone, StoredLine>(_, _, added, _) {
    added.size == lines.size and every i, line in added {
      line.bar_id == lines[i].bar_id
        and line.from_compartment_id == lines[i].from_compartment_id
        and line.assay == lines[i].assay
    }
  }

  if new.compartment_id is some(id) and not compartments.exists(edit tx, id) {
    fail error.new(422, "There's no compartment {id}.", code: "unknown_compartment")
  }

  move_id = row.required(tx.execute_one<Int>("""
    insert into {turn.moves()}
      (kind, owner_id, new_owner_id, compartment_id, recipient,
        requested_mg, tolerance_mg, requested_by, requested_at)
    values ({new.kind}, {new.owner_id}, {new.new_owner_id}, {new.compartment_id}, {new.recipient},
      {new.demand?.pure_mg}, {new.demand?.tolerance_mg}, {turn.account_id}, {turn.now})
    returning id
    """))
  stored = lines.map(line => StoredLine {
    move_id,
    bar_id: line.bar_id,
    from_compartment_id: line.from_compartment_id,
    assay: line.assay,
  })

  _ = tx.insert_all(turn.move_bars(), stored)
  view(edit tx, move_id)
}

// A move that doesn't exist is a 404.
pub fn find(edit tx: Tx, id: Int) -> Move { error.found(tx.find<Move>(access.moves(), id)) }

pub fn view(edit tx: Tx, id: Int) -> MoveView {
  // The totals are those of the bars that are listed beside them.
  claim if succeeds {
    result.totals.bar_count == result.bars.size
      and result.totals.gross_mg == result.bars.sum(bar => bar.assay.gross_mg)
      and result.totals.pure_mg == result.bars.sum(bar => bar.assay.pure_mg)
  }

  claim if succeeds
      and result.move.value.requested_mg is some(requested_mg)
      and result.move.value.tolerance_mg is not none {
    result.difference_mg is some(over) and over == result.totals.pure_mg - requested_mg
  }

  // It opens each compartment that a bar leaves or goes to, and no other. A handover opens none.
  claim if succeeds and result.move.value.kind == :handover { result.opens.is_empty() }
  claim every at: Int {
    if succeeds and result.move.value.kind != :handover {
      result.opens.has(at)
        == (result.move.value.compartment_id == at
          or result.bars.any(bar => bar.from_compartment_id == at))
    }
  }

  move = find(edit tx, id)

  // A move keeps the stamps that it was requested with, which are those that its custodians saw.
  stamped = stamped_before(access.corrections().where("last_move_id >= {id}"))
  bars = tx.all<Line>("""
    select bar.id, refiner, serial, from_compartment_id, gross_mg, fineness_ppm, pure_mg
    from {access.move_bars()} join {stamped} bar on bar.id = bar_id
    where move_id = {id} order by bar.id
    """)
  new_seals = tx.all<AppliedSeal>(
    "select compartment_id, number from {access.seals()} where move_id = {id} order by compartment_id"
  )
  totals = Totals.of(bars.map(bar => bar.assay))
  difference_mg = move.demand().map(demand => totals.pure_mg - demand.pure_mg)
  opens = opened_compartments(move, bars)
  MoveView { move: Flat(move), totals, difference_mg, opens, new_seals, bars }
}

fn opened_compartments(move: Move, bars: [Line]) -> List<Int> {
  if move.kind == :handover { return [] }
  var opened = Set.of(bars.filter_map(bar => bar.from_compartment_id))
  if move.compartment_id is some(id) { opened.add(id) }
  opened.keys().sorted()
}

pub fn pending_view(edit tx: Tx, id: Int) -> MoveView {
  found = view(edit tx, id)
  status = found.move.value.status
  if status != :pending {
    fail error.conflict("That move is {status}.", code: "not_pending")
  }

  found
}

// Ends a pending move, which frees its bars.
pub fn cancel(edit tx: Tx, turn: Turn, id: Int, reason: CancelReason) {
  tx.must_change("""
    update {turn.moves()}
    set status = 'canceled', ended_at = {turn.now}, canceled_by = {turn.account_id},
      cancel_reason = {reason}
    where id = {id} and status = 'pending'
    """)
}

fn cancel_move(caller: Caller<OfficersAndCustodians>, edit tx: Tx, id: Int) -> MoveView {
  turn = access.take_turn(edit tx, caller)
  _ = pending_view(edit tx, id)
  cancel(edit tx, turn, id, :by_request)
  view(edit tx, id)
}

fn show_move(_: Caller<VaultStaff>, edit tx: Tx, id: Int) -> MoveView { view(edit tx, id) }

data Filter is http.Query { status: Status? = none }

fn list_moves(_: Caller<VaultStaff>, edit tx: Tx, filter: Filter, paging: Paging) -> Page<Move> {
  var rows = access.moves()
  if filter.status is some(status) { rows = rows.where("status = {status}") }
  tx.page<Move>(rows, "id", paging.page())
}
