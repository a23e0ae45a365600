// An officer announces the bars that are to come into a compartment.
import error
import json { Json }
import server/db { Tx }
import server/http { Created }
import server/verbs { Verbs }
import ./access { Bearer, Caller, Officers }
import ./bars { Stamp }
import ./depositors { house_id }
import ./gold { Assay, FinenessPpm, GrossMg }
import ./moves { MoveView, NewLine, NewMove }
import ./picking
import ./selection { max_bars }
import ./texts { Mark }

pub fn add_routes(edit router: http.Router<Bearer>) {
  router.change("POST /deposits", request_deposit)
}

data NewBar is Json { refiner: Mark, serial: Mark, gross_mg: GrossMg, fineness_ppm: FinenessPpm }
type NewBars = List<NewBar> where 1 <= it.size <= max_bars
data NewDeposit is Json { owner_id: Int = house_id, compartment_id: Int, bars: NewBars }

fn NewBar.stamp(self) -> Stamp { Stamp { refiner: @refiner, serial: @serial } }

fn request_deposit(officer: Caller<Officers>, edit tx: Tx, new: NewDeposit) -> Created<MoveView> {
  stamps = new.bars.map(bar => bar.stamp())
  picking.check_listed_once(stamps)

  turn = access.take_turn(edit tx, officer)
  depositors.check_known(edit tx, new.owner_id)
  _ = tx.insert_all(turn.bars(), stamps, "(serial, refiner) where displaced_by is null do nothing")
  known = Map.of(
    bars.with_stamps(edit tx, stamps),
    bar => (Stamp { refiner: bar.refiner, serial: bar.serial }, bar),
  )
  lines = new.bars.map(bar => {
    found = known.get(bar.stamp()) else panic("each stamp has just been saved")
    if found.held is not none {
      fail error.conflict("Bar {found.id} is already in the vault.", code: "bar_in_vault")
    }

    found.check_not_reserved()
    assay = Assay(bar.gross_mg, bar.fineness_ppm)
    NewLine { bar_id: found.id, from_compartment_id: none, assay }
  })

  move = NewMove { kind: :deposit, owner_id: new.owner_id, compartment_id: new.compartment_id }
  Created(moves.request(edit tx, turn, move, lines))
}
