// An assayer records a bar's new figures, and auditors see what that did to the totals.
import json { Json }
import sql { Row }
import server/db { Page, Tx }
import server/http { Created }
import server/row
import server/verbs { Verbs }
import ./access { Assayers, Auditors, Bearer, Caller, Turn }
import ./bars
import ./books
import ./gold { Assay, FinenessPpm, GrossMg }
import ./ledger
import ./moves
import ./queries { Paging }

pub fn add_routes(edit router: http.Router<Bearer>) {
  router.change("POST /bars/:id/retests", record_retest)
  router.query("GET /retests", list_retests)
}

// The compartment's and the vault's figures are their pure totals, just before and just after.
data Retest is Json, Row {
  id: Int,
  bar_id: Int,
  owner_id: Int,
  compartment_id: Int,
  assayer_id: Int,
  tested_at: Moment,
  gross_before_mg: Int,
  gross_after_mg: Int,
  fineness_before_ppm: Int,
  fineness_after_ppm: Int,
  pure_before_mg: Int,
  pure_after_mg: Int,
  change_mg: Int,
  compartment_before_mg: Int,
  compartment_after_mg: Int,
  vault_before_mg: Int,
  vault_after_mg: Int,
}

data NewRetest is Json { gross_mg: GrossMg, fineness_ppm: FinenessPpm }

fn record_retest(
  assayer: Caller<Assayers>,
  edit tx: Tx,
  id: Int,
  new: NewRetest,
) -> Created<Retest> {
  // Nothing can move or reserve the bar, or change the totals, once they've been read.
  claim before bars.find { access.take_turn returned _ }
  claim before books.totals { access.take_turn returned _ }

  turn = access.take_turn(edit tx, assayer)
  bar = bars.find(edit tx, id)
  bars.Held { owner_id, compartment_id, assay: before } = bar.in_vault()
  after = Assay(new.gross_mg, new.fineness_ppm)
  everything = access.current_holdings()
  vault = books.totals(edit tx, everything)
  compartment = books.totals(edit tx, everything.where("compartment_id = {compartment_id}"))

  // The database fills in `last_report_id`, by that column's default. If the figures have changed,
  // that withdraws the reports of the bar's pending move (see reports.standing).
  retest = row.required(tx.execute_one<Retest>("""
    insert into {turn.retests()} (
      bar_id, owner_id, compartment_id, assayer_id, tested_at,
      gross_before_mg, fineness_before_ppm, pure_before_mg,
      gross_after_mg, fineness_after_ppm, pure_after_mg, compartment_before_mg, vault_before_mg)
    values (
      {id}, {owner_id}, {compartment_id}, {assayer.id}, {turn.now},
      {before.gross_mg}, {before.fineness_ppm}, {before.pure_mg},
      {after.gross_mg}, {after.fineness_ppm}, {after.pure_mg}, {compartment.pure_mg}, {vault.pure_mg})
    returning *
    """))
  tx.must_change("""
    update {turn.holdings()} set until = {turn.now}, ended_by_retest = {retest.id}
    where bar_id = {id} and until is null
    """)
  tx.execute("""
    insert into {turn.holdings()}
      (bar_id, owner_id, compartment_id, gross_mg, fineness_ppm, pure_mg, since, begun_by_retest)
    values ({id}, {owner_id}, {compartment_id}, {after.gross_mg}, {after.fineness_ppm}, {after.pure_mg},
      {turn.now}, {retest.id})
    """)
  ledger.enter_retest(edit tx, turn, retest.id, owner_id, retest.change_mg)
  if bar.reserved_by_move is some(move_id) { revise_move(edit tx, turn, move_id, id, after) }
  Created(retest)
}

// A pending move goes on with the new figures, unless it's for an amount, and either no longer
// fits that or would deliver a bar with no gold.
fn revise_move(edit tx: Tx, turn: Turn, move_id: Int, bar_id: Int, assay: Assay) {
  tx.must_change("""
    update {turn.move_bars()}
    set gross_mg = {assay.gross_mg}, fineness_ppm = {assay.fineness_ppm}, pure_mg = {assay.pure_mg}
    where move_id = {move_id} and bar_id = {bar_id}
    """)
  revised = moves.view(edit tx, move_id)
  demand = revised.move.value.demand() else return
  if not demand.is_met_by(revised.totals.pure_mg) {
    moves.cancel(edit tx, turn, move_id, :out_of_tolerance)
  } else if assay.pure_mg == 0 {
    moves.cancel(edit tx, turn, move_id, :bar_has_no_gold)
  }
}

data Filter is http.Query { bar_id: Int? = none, compartment_id: Int? = none }

fn list_retests(_: Caller<Auditors>, edit tx: Tx, filter: Filter, paging: Paging) -> Page<Retest> {
  var rows = access.retests()
  if filter.bar_id is some(id) { rows = rows.where("bar_id = {id}") }
  if filter.compartment_id is some(id) { rows = rows.where("compartment_id = {id}") }
  tx.page<Retest>(rows, "id", paging.page())
}
