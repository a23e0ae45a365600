// What the vault holds now, and what it held at the end of a past date.
import error
import json { Json }
import sql { Row }
import time { Date }
import server/db { Page, Tx }
import server/http
import server/row
import server/verbs { Verbs }
import ./access { Auditors, Bearer, BookReaders, Caller, Cutoff, Depositors, Holdings }
import ./bars
import ./gold { Assay, Totals }
import ./queries { Paging }

pub fn add_routes(edit router: http.Router<Bearer>) {
  // These are writes only because the first look at a past date may have to close it.
  router.write("GET /vault", show_vault)
  router.write("GET /compartments", list_compartments)
  router.write("GET /compartments/:id", show_compartment)
  router.write("GET /compartments/:id/bars", list_contents)
  router.write("GET /depositors", list_depositors)
  router.write("GET /depositors/:id", show_depositor)
  router.write("GET /depositors/:id/bars", list_owned)

  router.query("GET /bars/:id/history", list_history)
}

// An empty `on` is refused, so that the present can't be mistaken for a past date.
data When { on: Date? = none }
When is http.Query { null_is_none = false }

// It's none for the present.
fn When.cutoff(self, caller: Caller<BookReaders>) -> Cutoff? {
  date = try @on
  if caller.role != :auditor {
    fail error.forbidden("Only an auditor may look at a past date.")
  }

  cutoff = access.close_date(date) else fail error.bad_request("That date hasn't come yet.")
  cutoff
}

fn holdings_at(cutoff: Cutoff?) -> sql.Rows<Holdings> {
  end = cutoff?.end else return access.current_holdings()
  access.holdings().where("since < {end} and (until is null or until >= {end})")
}

fn bars_at(cutoff: Cutoff?) -> sql.Rows<bars.Stamped> {
  end = cutoff?.end else return "select id, refiner, serial from {access.bars()}"
  bars.stamped_before(access.corrections().where("corrected_at >= {end}"))
}

const sums: Sql = """
  count(*) as bar_count, coalesce(sum(gross_mg), 0)::bigint as gross_mg,
  coalesce(sum(pure_mg), 0)::bigint as pure_mg
  """

pub fn totals(edit tx: Tx, holdings: sql.Rows<Holdings>) -> Totals {
  row.required(tx.one<Totals>("select {sums} from {holdings}"))
}

fn show_vault(caller: Caller<BookReaders>, when: When) -> Totals {
  cutoff = when.cutoff(caller)
  db.snapshot(tx => totals(edit tx, holdings_at(cutoff)))
}

data Compartment is Json, Row { id: Int, name: Text, seal: Text?, totals: Totals }

fn compartments_at(cutoff: Cutoff?) -> sql.Rows<Compartment> {
  var compartments = access.compartments(), seals = access.seals()
  if cutoff?.end is some(end) {
    compartments = compartments.where("added_at < {end}")
    seals = seals.where("applied_at < {end}")
  }

  """
    select id, name, bar_count, gross_mg, pure_mg,
      (select number from {seals} where compartment_id = compartment.id
        order by seal.id desc limit 1) as seal
    from {compartments} cross join lateral (
      select {sums} from {holdings_at(cutoff)} where compartment_id = compartment.id) totals
    """
}

fn list_compartments(caller: Caller<BookReaders>, when: When, paging: Paging) -> Page<Compartment> {
  db.page<Compartment>(compartments_at(when.cutoff(caller)), "id", paging.page())
}

fn show_compartment(caller: Caller<BookReaders>, id: Int, when: When) -> Compartment {
  error.found(db.find<Compartment>(compartments_at(when.cutoff(caller)), id))
}

data HeldBar is Json, Row { id: Int, refiner: Text, serial: Text, owner_id: Int, assay: Assay }

fn list_contents(
  caller: Caller<BookReaders>,
  id: Int,
  when: When,
  paging: Paging,
) -> Page<HeldBar> {
  cutoff = when.cutoff(caller)
  _ = error.found(db.find<Compartment>(compartments_at(cutoff), id))
  held: sql.Rows<HeldBar> = """
    select bar_id as id, refiner, serial, owner_id, gross_mg, fineness_ppm, pure_mg
    from {holdings_at(cutoff)} join {bars_at(cutoff)} bar on bar.id = bar_id
    where compartment_id = {id}
    """
  db.page<HeldBar>(held, "id", paging.page())
}

data Depositor is Json, Row { id: Int, name: Text, totals: Totals }

fn depositors_added_by(cutoff: Cutoff?) -> sql.Rows<Depositors> {
  end = cutoff?.end else return access.depositors()
  access.depositors().where("added_at < {end}")
}

// The holdings are summed in one pass. While one depositor has most of them, Postgres would
// otherwise read all of them again for each of the others.
fn depositors_at(cutoff: Cutoff?) -> sql.Rows<Depositor> {
  """
    select id, name, coalesce(bar_count, 0) as bar_count, coalesce(gross_mg, 0) as gross_mg,
      coalesce(pure_mg, 0) as pure_mg
    from {depositors_added_by(cutoff)} left join (
      select owner_id, {sums} from {holdings_at(cutoff)} group by owner_id) totals
      on owner_id = depositor.id
    """
}

fn list_depositors(caller: Caller<BookReaders>, when: When, paging: Paging) -> Page<Depositor> {
  db.page<Depositor>(depositors_at(when.cutoff(caller)), "id", paging.page())
}

fn show_depositor(caller: Caller<BookReaders>, id: Int, when: When) -> Depositor {
  error.found(db.find<Depositor>(depositors_at(when.cutoff(caller)), id))
}

data OwnedBar is Json, Row {
  id: Int,
  refiner: Text,
  serial: Text,
  owner_id: Int,
  compartment_id: Int,
  assay: Assay,
}

fn list_owned(caller: Caller<BookReaders>, id: Int, when: When, paging: Paging) -> Page<OwnedBar> {
  cutoff = when.cutoff(caller)
  _ = error.found(db.one<Int>("select id from {depositors_added_by(cutoff)} where id = {id}"))
  held: sql.Rows<OwnedBar> = """
    select bar_id as id, refiner, serial, owner_id, compartment_id, gross_mg, fineness_ppm, pure_mg
    from {holdings_at(cutoff)} join {bars_at(cutoff)} bar on bar.id = bar_id
    where owner_id = {id}
    """
  db.page<OwnedBar>(held, "id", paging.page())
}

// A stretch of time that a bar spent in one compartment, with one owner and one set of figures.
data Holding is Json, Row {
  id: Int,
  owner_id: Int,
  compartment_id: Int,
  assay: Assay,
  since: Moment,
  until: Moment?,
  begun_by_move: Int?,
  begun_by_retest: Int?,
  ended_by_move: Int?,
  ended_by_retest: Int?,
}

fn list_history(_: Caller<Auditors>, edit tx: Tx, id: Int, paging: Paging) -> Page<Holding> {
  _ = bars.find(edit tx, id)
  tx.page<Holding>(access.holdings().where("bar_id = {id}"), "id", paging.page())
}
