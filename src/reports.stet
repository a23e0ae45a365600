// The record of custodians' reports, and which of them still count. The API and the database call a
// report a confirmation.
import json { AsText, Json }
import sql { Row }
import server/db { Page, Tx }
import server/http
import server/owned
import server/row
import server/verbs { Verbs }
import ./access { Auditors, Bearer, Caller, Confirmations, Turn }
import ./custody { Door, Report, SealChange }
import ./moves

pub fn add_routes(edit router: http.Router<Bearer>) {
  // Custodians can't read these, so each has to read the seals and not copy a colleague's.
  router.query("GET /moves/:id/confirmations", list_reports)
}

// What a report's custodian was told.
pub type Outcome = completed | awaiting_second_custodian | seals_disagree | wrong_old_seal
pub Outcome is Json
pub Outcome is Row

// A report as it's stored, and as auditors see it.
data ReportRow is Json, Row {
  id: Int,
  custodian_id: Int,
  confirmed_at: Moment,
  seals: AsText<List<SealChange>>,
  outcome: Outcome?,  // These are none if the report, or its token, is older than their record.
  token_issued_at: Moment?,
}

fn rows(among: sql.Rows<Confirmations>) -> sql.Rows<ReportRow> {
  """
    select confirmation.id, custodian_id, confirmed_at, seals, outcome, issued_at as token_issued_at
    from {among} left join {access.token_issues()} on token_issue.id = token_id
    """
}

fn of_move(move_id: Int) -> sql.Rows<Confirmations> {
  access.confirmations().where("move_id = {move_id}")
}

// access.take_turn has checked that the account's token is still the one that the caller sent.
pub fn save(edit tx: Tx, turn: Turn, move_id: Int, seals: [SealChange], outcome: Outcome) {
  tx.execute("""
    insert into {turn.confirmations()} (move_id, custodian_id, confirmed_at, seals, outcome, token_id)
    values ({move_id}, {turn.account_id}, {turn.now}, {AsText(copy seals)}, {outcome},
      (select account.token_id from {access.accounts()} where account.id = {turn.account_id}))
    """)
}

pub fn count_disagreements(edit tx: Tx, move_id: Int, custodian_id: Int) -> Int {
  row.required(tx.one<Int>("""
    select count(*) from {access.confirmations()}
    where move_id = {move_id} and custodian_id = {custodian_id} and outcome = 'seals_disagree'
    """))
}

// The reports that count toward a move, which opens these doors. Each is its custodian's latest,
// and isn't a warning. Since it was made, nothing has changed its token, the figures of the move's
// bars, or the seals on the doors.
pub fn standing(edit tx: Tx, move_id: Int, doors: [Door]) -> List<Report> {
  counting = latest_of(move_id)
    .where("outcome is distinct from 'wrong_old_seal'")
    .where(token_is_still_held())
    .where(figures_are_unchanged(move_id))
  tx.all<ReportRow>("select * from {rows(counting)} report order by custodian_id")
    .map(found => Report { custodian_id: found.custodian_id, seals: found.seals.value })
    .filter(report => report.is_up_to_date(doors))
}

// The array makes Postgres pick these out first, so it doesn't look for retests of older reports.
fn latest_of(move_id: Int) -> sql.Rows<Confirmations> {
  access.confirmations().where("""
    id = any(array(select max(made.id) from {of_move(move_id)} made group by made.custodian_id))
    """)
}

// A token from before they were recorded has no id, in its account or in its reports.
fn token_is_still_held() -> sql.Where<Confirmations> {
  """
    exists (select 1 from {access.accounts()}
      where account.id = confirmation.custodian_id and account.is_open
        and account.token_id is not distinct from confirmation.token_id)
    """
}

// A retest's `last_report_id` is the latest report that had been made, so it says which came first
// even if their times are the same. It's null for a retest from before that was recorded, and the
// `coalesce` then goes by their times.
fn figures_are_unchanged(move_id: Int) -> sql.Where<Confirmations> {
  """
    not exists (
      select 1 from {access.move_bars()} join {access.retests()} on retest.bar_id = move_bar.bar_id
      where move_bar.move_id = {move_id}
        and (gross_after_mg, fineness_after_ppm) <> (gross_before_mg, fineness_before_ppm)
        and coalesce(last_report_id >= confirmation.id, tested_at > confirmation.confirmed_at))
    """
}

fn list_reports(
  _: Caller<Auditors>,
  edit tx: Tx,
  id: Int,
  paging: owned.Wanted<100>,  // These pages are short, since a report may have 10,000 seals.
) -> Page<ReportRow> {
  _ = moves.find(edit tx, id)
  tx.page<ReportRow>(rows(of_move(id)), "id", paging.page())
}
