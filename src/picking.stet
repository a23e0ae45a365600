// Finds the bars for a new move, whether an officer names them or asks for an amount.
import error
import sql { Row }
import server/db { Tx }
import ./access
import ./bars { Bar }
import ./gold { Demand, PureMg, ToleranceMg, WantedMg }
import ./moves { NewLine }
import ./selection { Refusal, StockBar, max_bars }

// Lists a bar where it is, with the figures that it has.
pub fn line_for(bar: Bar) -> NewLine {
  claim if succeeds { result.bar_id == bar.id }

  held = bar.in_vault()
  NewLine { bar_id: bar.id, from_compartment_id: held.compartment_id, assay: held.assay }
}

// ## By name

pub type BarIds = List<Int> where 1 <= it.size <= max_bars

// The bars may be named by their ids or by their stamps.
pub fn check_listed_once<T: Key + Copy>(named: [T]) {
  if Set.of(named).size < named.size { fail error.bad_request("A bar is listed twice.") }
}

// Refuses a bar that's unknown, outside the vault or reserved.
pub fn movable_bar(known: Map<Int, Bar>, id: Int) -> Bar {
  claim if succeeds { result.reserved_by_move is none }

  bar = known.get(id) else fail error.new(422, "There's no bar {id}.", code: "unknown_bar")
  _ = bar.in_vault()
  bar.check_not_reserved()
  bar
}

// ## By amount

pub fn checked_demand(requested_mg: WantedMg, tolerance_mg: ToleranceMg) -> Demand {
  if tolerance_mg >= requested_mg {
    fail error.bad_request("tolerance_mg has to be less than requested_mg.")
  }

  Demand { pure_mg: requested_mg, tolerance_mg }
}

// Chooses among one depositor's bars, for a withdrawal or a handover by amount.
pub fn choose_lines(edit tx: Tx, owner_id: Int, demand: Demand) -> List<NewLine> {
  offered = stock(edit tx, owner_id)
  chosen = selection.choose(offered, demand) catch Refusal(refusal) { fail explain(refusal) }
  lines_for(edit tx, chosen)
}

// The stock has only each bar's pure content, and a line needs all of its figures.
fn lines_for(edit tx: Tx, chosen: [StockBar]) -> List<NewLine> {
  claim if succeeds { result.map(line => line.bar_id) == chosen.map(bar => bar.id) }

  known = bars.by_id(edit tx, chosen.map(bar => bar.id))
  chosen.map(bar => line_for(known.get(bar.id) else panic("the stock has only bars that exist")))
}

data HeldBar is Row { bar_id: Int, compartment_id: Int, pure_mg: PureMg }

// The bars are marked here and not by `bar_id in (select …)`. Once that subquery's rows outgrow
// Postgres's work_mem, it reads all of them again for each bar.
fn stock(edit tx: Tx, owner_id: Int) -> List<StockBar> {
  reserved = Set.of(tx.all<Int>("select bar_id from {access.reservations()}"))
  disputed = Set.of(tx.all<Int>("select bar_id from {access.open_disputes()}"))
  held = tx.all<HeldBar>("""
    select bar_id, compartment_id, pure_mg from {access.current_holdings()}
    where owner_id = {owner_id} order by bar_id
    """)
  held.map(bar => StockBar {
    id: bar.bar_id,
    compartment_id: bar.compartment_id,
    pure_mg: bar.pure_mg,
    is_reserved: reserved.has(bar.bar_id),
    is_disputed: disputed.has(bar.bar_id),
  })
}

fn explain(refusal: Refusal) -> error.Error {
  match refusal {
    :not_enough_gold =>
      error.conflict("The free bars don't hold that much gold.", code: "not_enough_gold")
    :no_selection => error.conflict(
      "No set of up to {max_bars} free bars is within that tolerance.",
      code: "no_selection",
    )
    :search_gave_up => error.conflict(
      "The search found no bars in time. Try a wider tolerance.",
      code: "search_gave_up",
    )
  }
}
