// An officer asks for an amount of pure gold, and gets a pending move with the bars to deliver.
import json { Json }
import server/db { Tx }
import server/http { Created }
import server/verbs { Verbs }
import ./access { Bearer, Caller, Officers }
import ./depositors { house_id }
import ./gold { ToleranceMg, WantedMg }
import ./moves { MoveView, NewMove }
import ./picking

pub fn add_routes(edit router: http.Router<Bearer>) {
  router.change("POST /withdrawals", request_withdrawal)
}

type Recipient = Text
  where not it.is_blank() and it.char_count() <= 200, "must be 1 to 200 characters, and not blank"

data NewWithdrawal is Json {
  owner_id: Int = house_id,
  recipient: Recipient,
  requested_mg: WantedMg,
  tolerance_mg: ToleranceMg,
}

fn request_withdrawal(
  officer: Caller<Officers>,
  edit tx: Tx,
  new: NewWithdrawal,
) -> Created<MoveView> {
  // The owner and the demand that are searched for and saved are the ones that the officer sent.
  claim before moves.request(_, _, move, _) {
    move.kind == :withdrawal
      and move.owner_id == new.owner_id
      and move.demand is some(saved)
      and saved.pure_mg == new.requested_mg
      and saved.tolerance_mg == new.tolerance_mg
  }

  demand = picking.checked_demand(new.requested_mg, new.tolerance_mg)

  // The search runs during the turn, so its bars are still free when they're reserved.
  turn = access.take_turn(edit tx, officer)
  depositors.check_known(edit tx, new.owner_id)
  lines = picking.choose_lines(edit tx, new.owner_id, demand)
  move = NewMove {
    kind: :withdrawal,
    owner_id: new.owner_id,
    recipient: Text(new.recipient),
    demand,
  }

  Created(moves.request(edit tx, turn, move, lines))
}
