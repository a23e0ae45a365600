// One depositor pays another with bars that stay on their shelves.
import error
import json { Json }
import server/db { Tx }
import server/http { Created }
import server/verbs { Verbs }
import ./access { Bearer, Caller, Officers }
import ./bars { Bar }
import ./depositors
import ./gold { Demand, ToleranceMg, WantedMg }
import ./moves { MoveView, NewLine, NewMove }
import ./picking { BarIds }

pub fn add_routes(edit router: http.Router<Bearer>) {
  router.change("POST /handovers", request_handover)
}

data NewHandover {
  owner_id: Int,
  new_owner_id: Int,
  bar_ids: BarIds? = none,
  requested_mg: WantedMg? = none,
  tolerance_mg: ToleranceMg? = none,
}

NewHandover is Json { null_is_none = false }

type Wanted = named(List<Int>) | amount(Demand)

fn NewHandover.wanted(self) -> Wanted {
  match (@bar_ids, @requested_mg, @tolerance_mg) {
    (some(ids), none, none) => {
      picking.check_listed_once(ids)
      :named(ids)
    }
    (none, some(requested_mg), some(tolerance_mg)) =>
      :amount(picking.checked_demand(requested_mg, tolerance_mg))
    else => fail error.bad_request("Give either bar_ids, or requested_mg and tolerance_mg.")
  }
}

fn request_handover(officer: Caller<Officers>, edit tx: Tx, new: NewHandover) -> Created<MoveView> {
  // The owners and the demand that are saved are the ones that the officer sent.
  claim before moves.request(_, _, move, _) {
    move.kind == :handover
      and move.owner_id == new.owner_id
      and move.new_owner_id == new.new_owner_id
      and move.demand?.pure_mg == new.requested_mg
      and move.demand?.tolerance_mg == new.tolerance_mg
  }

  if new.new_owner_id == new.owner_id {
    fail error.bad_request("new_owner_id has to be different from owner_id.")
  }

  wanted = new.wanted()
  turn = access.take_turn(edit tx, officer)
  depositors.check_known(edit tx, new.owner_id)
  depositors.check_known(edit tx, new.new_owner_id)
  var move = NewMove { kind: :handover, owner_id: new.owner_id, new_owner_id: new.new_owner_id }
  lines = match wanted {
    :named(ids) => named_lines(edit tx, new.owner_id, ids)
    :amount(demand) => {
      move.demand = demand
      picking.choose_lines(edit tx, new.owner_id, demand)
    }
  }

  Created(moves.request(edit tx, turn, move, lines))
}

fn named_lines(edit tx: Tx, owner_id: Int, ids: [Int]) -> List<NewLine> {
  known = bars.by_id(edit tx, ids)
  named: List<Bar> = ids.map(id => picking.movable_bar(known, id))
  check_can_hand_over(named, owner_id)
  named.map(bar => picking.line_for(bar))
}

fn check_can_hand_over(named: [Bar], owner_id: Int) {
  claim succeeds == every bar in named { bar.held?.owner_id == owner_id and not bar.is_disputed }

  if named.first_where(bar => bar.held?.owner_id != owner_id) is some(bar) {
    fail error.conflict("Bar {bar.id} is another depositor's.", code: "wrong_owner")
  }

  if named.first_where(bar => bar.is_disputed) is some(bar) {
    fail error.conflict("Bar {bar.id} is disputed.", code: "bar_disputed")
  }
}
