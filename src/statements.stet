// An auditor reads what changed a depositor's total between two dates.
import error
import json { Json }
import sql { Row }
import time { Date }
import server/db
import server/http
import server/verbs { Verbs }
import ./access { Auditors, Bearer, Caller }
import ./ledger
import ./queries { Paging }

pub fn add_routes(edit router: http.Router<Bearer>) {
  // This is a write only because the first look at a past date may have to close it.
  router.write("GET /depositors/:id/statement", show_statement)
}

data Period is http.Query { from: Date, to: Date }

data Item is Json, Row {
  id: Int,
  at: Moment,
  kind: ledger.Kind,
  move_id: Int?,
  retest_id: Int?,
  change_mg: Int,
  balance_mg: Int,
}

data Statement is Json { opening_mg: Int, closing_mg: Int, items: List<Item>, next: Text? }

fn show_statement(_: Caller<Auditors>, id: Int, period: Period, paging: Paging) -> Statement {
  if period.from > period.to { fail error.bad_request("from can't be after to.") }
  cutoff = access.close_period(period.to) else fail error.bad_request("That date hasn't come yet.")
  start = period.from.start_of_day()
  entries = ledger.entries_of(id).where("at < {cutoff.end}")
  db.snapshot(tx => {
    _ = error.found(tx.one<Int>("select id from {access.depositors()} where id = {id}"))
    page = tx.page<Item>(entries.where("at >= {start}"), "at, id", paging.page())
    Statement {
      opening_mg: ledger.last_balance(edit tx, entries.where("at < {start}")),
      closing_mg: ledger.last_balance(edit tx, entries),
      items: page.items,
      next: page.next,
    }
  })
}
