// Anyone who works in the vault can dispute a bar, and only an auditor can resolve that.
import error
import json { Json }
import sql { Row }
import server/db { Page, Tx }
import server/http { Created }
import server/row
import server/row_ids { Id }
import server/verbs { Verbs }
import ./access { Auditors, Bearer, Caller, Disputes, VaultStaff }
import ./bars
import ./moves
import ./queries { Paging }
import ./texts { Explanation }

pub fn add_routes(edit router: http.Router<Bearer>) {
  router.change("POST /bars/:id/disputes", raise)
  router.change("POST /disputes/:id/resolve", resolve)
  router.query("GET /disputes", list_disputes)
}

data Dispute is Json, Row {
  id: Id<Disputes>,
  bar_id: Int,
  reason: Text,
  raised_by: Int,
  raised_at: Moment,
  resolution: Text?,
  resolved_by: Int?,
  resolved_at: Moment?,
}

data NewDispute is Json { reason: Explanation }

// A bar may have several disputes, and is disputed until the last is resolved.
fn raise(caller: Caller<VaultStaff>, edit tx: Tx, id: Int, new: NewDispute) -> Created<Dispute> {
  // No move can reserve the bar between this look at it and the dispute.
  claim before bars.find { access.take_turn returned _ }

  turn = access.take_turn(edit tx, caller)
  bar = bars.find(edit tx, id)
  _ = bar.in_vault()

  // A transfer goes ahead, since that's how a doubtful bar is set aside.
  if bar.reserved_by_move is some(move_id)
      and moves.find(edit tx, move_id).kind is :withdrawal | :handover {
    moves.cancel(edit tx, turn, move_id, :bar_disputed)
  }

  Created(row.required(tx.execute_one<Dispute>("""
    insert into {turn.disputes()} (bar_id, reason, raised_by, raised_at)
    values ({id}, {new.reason}, {caller.id}, {turn.now}) returning *
    """)))
}

data Resolution is Json { resolution: Explanation }

fn resolve(auditor: Caller<Auditors>, edit tx: Tx, id: Int, given: Resolution) -> Dispute {
  turn = access.take_turn(edit tx, auditor)
  if error.found(tx.find<Dispute>(access.disputes(), id)).resolved_at is not none {
    fail error.conflict("That dispute has been resolved.", code: "already_resolved")
  }

  row.required(tx.execute_one<Dispute>("""
    update {turn.disputes()}
    set resolution = {given.resolution}, resolved_by = {auditor.id}, resolved_at = {turn.now}
    where id = {id} returning *
    """))
}

data Filter is http.Query { bar_id: Int? = none, is_open: Bool? = none }

fn list_disputes(
  _: Caller<VaultStaff>,
  edit tx: Tx,
  filter: Filter,
  paging: Paging,
) -> Page<Dispute> {
  var rows = access.disputes()
  if filter.bar_id is some(id) { rows = rows.where("bar_id = {id}") }
  if filter.is_open is some(is_open) { rows = rows.where("(resolved_at is null) = {is_open}") }
  tx.page<Dispute>(rows, "id", paging.page())
}
