// An officer asks for an amount of pure gold, and gets a pending move with the bars to deliver.
import error
import json { Json }
import sql { Row }
import server/db { Tx }
import server/http { Created }
import server/verbs { Verbs }
import ./access { Bearer, Caller, Officers }
import ./bars
import ./depositors { house_id }
import ./gold { Demand, PureMg, ToleranceMg, WantedMg }
import ./moves { MoveView, NewLine, NewMove }
import ./selection { Refusal, StockBar, max_bars }

pub fn add_routes(edit router: http.Router<Bearer>) {
  router.change("POST /withdrawals", request_withdrawal)
}

type Recipient = Text
  where not it.is_blank() and it.char_count() <= 200, "must be 1 to 200 characters, and not blank"

data NewWithdrawal is Json {
  owner_id: Int = house_id,
  recipient: Recipient,
  requested_mg: WantedMg,
  tolerance_mg: ToleranceMg,
}

fn request_withdrawal(
  officer: Caller<Officers>,
  edit tx: Tx,
  new: NewWithdrawal,
) -> Created<MoveView> {
  // The owner and the demand that are searched for and saved are the ones that the officer sent.
  claim before moves.request(_, _, move, _) {
    move.kind == :withdrawal
      and move.owner_id == new.owner_id
      and move.demand is some(saved)
      and saved.pure_mg == new.requested_mg
      and saved.tolerance_mg == new.tolerance_mg
  }

  demand = checked_demand(new.requested_mg, new.tolerance_mg)

  // The search runs during the turn, so its bars are still free when they're reserved.
  turn = access.take_turn(edit tx, officer)
  depositors.check_known(edit tx, new.owner_id)
  lines = choose_lines(edit tx, new.owner_id, demand)
  move = NewMove {
    kind: :withdrawal,
    owner_id: new.owner_id,
    recipient: Text(new.recipient),
    demand,
  }

  Created(moves.request(edit tx, turn, move, lines))
}

pub fn checked_demand(requested_mg: WantedMg, tolerance_mg: ToleranceMg) -> Demand {
  if tolerance_mg >= requested_mg {
    fail error.bad_request("tolerance_mg has to be less than requested_mg.")
  }

  Demand { pure_mg: requested_mg, tolerance_mg }
}

// Chooses among one depositor's bars, for a withdrawal or a handover by amount.
pub fn choose_lines(edit tx: Tx, owner_id: Int, demand: Demand) -> List<NewLine> {
  offered = stock(edit tx, owner_id)
  chosen = selection.choose(offered, demand) catch Refusal(refusal) { fail explain(refusal) }
  known = Map.of(bars.with_ids(edit tx, chosen.map(bar => bar.id)), bar => (bar.id, bar))
  chosen.map(bar => {
    held = known.get(bar.id)?.held else panic("the stock has only bars that are in the vault")
    NewLine { bar_id: bar.id, from_compartment_id: held.compartment_id, assay: held.assay }
  })
}

data HeldBar is Row { bar_id: Int, compartment_id: Int, pure_mg: PureMg }

// The bars are marked here and not by `bar_id in (select …)`. Once that subquery's rows outgrow
// Postgres's work_mem, it reads all of them again for each bar.
fn stock(edit tx: Tx, owner_id: Int) -> List<StockBar> {
  reserved = Set.of(tx.all<Int>("select bar_id from {access.reservations()}"))
  disputed = Set.of(tx.all<Int>("select bar_id from {access.open_disputes()}"))
  held = tx.all<HeldBar>("""
    select bar_id, compartment_id, pure_mg from {access.current_holdings()}
    where owner_id = {owner_id} order by bar_id
    """)
  held.map(bar => StockBar {
    id: bar.bar_id,
    compartment_id: bar.compartment_id,
    pure_mg: bar.pure_mg,
    is_reserved: reserved.has(bar.bar_id),
    is_disputed: disputed.has(bar.bar_id),
  })
}

fn explain(refusal: Refusal) -> error.Error {
  match refusal {
    :not_enough_gold =>
      error.conflict("The free bars don't hold that much gold.", code: "not_enough_gold")
    :no_selection => error.conflict(
      "No set of up to {max_bars} free bars is within that tolerance.",
      code: "no_selection",
    )
    :search_gave_up => error.conflict(
      "The search found no bars in time. Try a wider tolerance.",
      code: "search_gave_up",
    )
  }
}
