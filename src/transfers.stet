// Moves within the vault, which leave its total as it was.
import error
import json { Json }
import server/db { Tx }
import server/http { Created }
import server/verbs { Verbs }
import ./access { Bearer, Caller, Officers }
import ./bars
import ./moves { MoveView, NewMove }
import ./picking { BarIds }

pub fn add_routes(edit router: http.Router<Bearer>) {
  router.change("POST /transfers", request_transfer)
  router.change("POST /reseals", request_reseal)
}

data NewTransfer is Json { compartment_id: Int, bar_ids: BarIds }

fn request_transfer(officer: Caller<Officers>, edit tx: Tx, new: NewTransfer) -> Created<MoveView> {
  ids = new.bar_ids
  picking.check_listed_once(ids)

  turn = access.take_turn(edit tx, officer)
  known = bars.by_id(edit tx, ids)
  lines = ids.map(id => {
    bar = picking.movable_bar(known, id)
    if bar.in_vault().compartment_id == new.compartment_id {
      fail error.conflict("Bar {id} is already in that compartment.", code: "already_there")
    }

    picking.line_for(bar)
  })

  move = NewMove { kind: :transfer, compartment_id: new.compartment_id }
  Created(moves.request(edit tx, turn, move, lines))
}

data NewReseal is Json { compartment_id: Int }

// For a compartment that's opened with no bar moving, as for a count, a retest or a canceled move.
fn request_reseal(officer: Caller<Officers>, edit tx: Tx, new: NewReseal) -> Created<MoveView> {
  turn = access.take_turn(edit tx, officer)
  move = NewMove { kind: :reseal, compartment_id: new.compartment_id }
  Created(moves.request(edit tx, turn, move, []))
}
