// An officer announces the bars that are to come into a compartment.
import error
import json { Json }
import sql { Row }
import server/db { Tx }
import server/http { Created }
import server/verbs { Verbs }
import ./access { Caller, Officers }
import ./gold { Assay, FinenessPpm, GrossMg }
import ./marks { Mark }
import ./moves { MoveView, NewLine, NewMove }
import ./selection { max_bars }

pub fn add_routes(edit router: http.Router<Text>) {
  router.change("POST /deposits", request_deposit)
}

data NewBar is Json { refiner: Mark, serial: Mark, gross_mg: GrossMg, fineness_ppm: FinenessPpm }
type NewBars = List<NewBar> where 1 <= it.size <= max_bars
data NewDeposit is Json { compartment_id: Int, bars: NewBars }

// A bar is known by its refiner and serial number, so one that comes back keeps its id and history.
data Stamp is Row { refiner: Text, serial: Text }
data KnownBar is Row { id: Int, stamp: Stamp, is_in_vault: Bool, is_reserved: Bool }

fn NewBar.stamp(self) -> Stamp { Stamp { refiner: @refiner, serial: @serial } }

fn request_deposit(officer: Caller<Officers>, edit tx: Tx, new: NewDeposit) -> Created<MoveView> {
  stamps = new.bars.map(bar => bar.stamp())
  if Set.of(stamps).size < stamps.size { fail error.bad_request("A bar is listed twice.") }

  turn = access.take_turn(edit tx, officer)
  _ = tx.insert_all(turn.bars(), stamps, "(serial, refiner) do nothing")
  known = Map.of(known_bars(edit tx, stamps), bar => (bar.stamp, bar))
  lines = new.bars.map(bar => {
    found = known.get(bar.stamp()) else panic("each stamp has just been saved")
    if found.is_in_vault {
      fail error.conflict("Bar {found.id} is already in the vault.", code: "bar_in_vault")
    }

    if found.is_reserved { fail moves.reserved(found.id) }
    assay = Assay(bar.gross_mg, bar.fineness_ppm)
    NewLine { bar_id: found.id, from_compartment_id: none, assay }
  })

  Created(
    moves.request(
      edit tx,
      turn,
      NewMove { kind: :deposit, compartment_id: new.compartment_id },
      lines,
    )
  )
}

fn known_bars(edit tx: Tx, stamps: [Stamp]) -> List<KnownBar> {
  (serials, refiners) = (stamps.map(stamp => stamp.serial), stamps.map(stamp => stamp.refiner))
  tx.all<KnownBar>("""
    select id, refiner, serial,
      exists (select 1 from {access.current_holdings()} where bar_id = bar.id) as is_in_vault,
      exists (select 1 from {access.reservations()} where bar_id = bar.id) as is_reserved
    from {access.bars()}
    where (serial, refiner) in (select * from unnest({serials}::text[], {refiners}::text[]))
    """)
}
