// Moves within the vault, which leave its total as it was.
import error
import json { Json }
import server/db { Tx }
import server/http { Created }
import server/verbs { Verbs }
import ./access { Bearer, Caller, Officers }
import ./bars { Bar }
import ./moves { MoveView, NewLine, NewMove }
import ./selection { max_bars }

pub fn add_routes(edit router: http.Router<Bearer>) {
  router.change("POST /transfers", request_transfer)
  router.change("POST /reseals", request_reseal)
}

pub type BarIds = List<Int> where 1 <= it.size <= max_bars

pub fn check_listed_once(ids: [Int]) {
  if Set.of(ids).size < ids.size { fail error.bad_request("A bar is listed twice.") }
}

// Refuses a bar that's unknown, outside the vault or reserved.
pub fn movable_bar(known: Map<Int, Bar>, id: Int) -> Bar {
  claim if succeeds { result.reserved_by_move is none }

  bar = known.get(id) else fail error.new(422, "There's no bar {id}.", code: "unknown_bar")
  _ = bar.in_vault()
  bar.check_not_reserved()
  bar
}

data NewTransfer is Json { compartment_id: Int, bar_ids: BarIds }

fn request_transfer(officer: Caller<Officers>, edit tx: Tx, new: NewTransfer) -> Created<MoveView> {
  ids = new.bar_ids
  check_listed_once(ids)

  turn = access.take_turn(edit tx, officer)
  known = Map.of(bars.with_ids(edit tx, ids), bar => (bar.id, bar))
  lines = ids.map(id => {
    held = movable_bar(known, id).in_vault()
    if held.compartment_id == new.compartment_id {
      fail error.conflict("Bar {id} is already in that compartment.", code: "already_there")
    }

    NewLine { bar_id: id, from_compartment_id: held.compartment_id, assay: held.assay }
  })

  move = NewMove { kind: :transfer, compartment_id: new.compartment_id }
  Created(moves.request(edit tx, turn, move, lines))
}

data NewReseal is Json { compartment_id: Int }

// For a compartment that's opened with no bar moving, as for a count, a retest or a canceled move.
fn request_reseal(officer: Caller<Officers>, edit tx: Tx, new: NewReseal) -> Created<MoveView> {
  turn = access.take_turn(edit tx, officer)
  move = NewMove { kind: :reseal, compartment_id: new.compartment_id }
  Created(moves.request(edit tx, turn, move, []))
}
