// Looks up bars, and says whose each is, where it is and whether it's free.
import error
import json { Json }
import sql { Row }
import server/db { Page, Tx }
import server/http
import server/verbs { Verbs }
import ./access { Bars, Bearer, Caller, Corrections, VaultStaff }
import ./gold { Assay, FinenessPpm, GrossMg }
import ./queries { Paging }

pub fn add_routes(edit router: http.Router<Bearer>) {
  router.query("GET /bars", list_bars)
  router.query("GET /bars/:id", show_bar)
}

pub data Held { owner_id: Int, compartment_id: Int, assay: Assay }
pub Held is Json

pub data Bar {
  id: Int,
  refiner: Text,
  serial: Text,
  held: Held?,  // It's none if the bar has left the vault, or hasn't come in.
  reserved_by_move: Int?,
  is_disputed: Bool,
}

pub Bar is Json

pub fn Bar.in_vault(self) -> Held {
  @held else fail error.conflict("Bar {@id} isn't in the vault.", code: "bar_not_in_vault")
}

pub fn Bar.check_not_reserved(self) {
  if @reserved_by_move is some(move_id) {
    fail error.conflict("Bar {@id} is reserved for move {move_id}.", code: "bar_reserved")
  }
}

data BarRow is Row {
  id: Int,
  refiner: Text,
  serial: Text,
  owner_id: Int?,
  compartment_id: Int?,
  gross_mg: GrossMg?,
  fineness_ppm: FinenessPpm?,
  reserved_by_move: Int?,
  is_disputed: Bool,
}

fn rows(among: sql.Rows<Bars>) -> sql.Rows<BarRow> {
  """
    select bar.id, refiner, serial, owner_id, compartment_id, holding.gross_mg, holding.fineness_ppm,
      move_bar.move_id as reserved_by_move,
      exists (select 1 from {access.open_disputes()} where dispute.bar_id = bar.id) as is_disputed
    from {among}
      left join {access.current_holdings()} on holding.bar_id = bar.id
      left join {access.reservations()} on move_bar.bar_id = bar.id
    """
}

fn BarRow.held(self) -> Held? {
  Held {
    owner_id: try @owner_id,
    compartment_id: try @compartment_id,
    assay: Assay(try @gross_mg, try @fineness_ppm),
  }
}

fn BarRow.bar(self) -> Bar {
  Bar {
    id: @id,
    refiner: @refiner,
    serial: @serial,
    held: @held(),
    reserved_by_move: @reserved_by_move,
    is_disputed: @is_disputed,
  }
}

// A bar that doesn't exist is a 404.
pub fn find(edit tx: Tx, id: Int) -> Bar {
  error.found(tx.find<BarRow>(rows(access.bars()), id)).bar()
}

pub fn with_ids(edit tx: Tx, ids: [Int]) -> List<Bar> {
  tx.all<BarRow>("select * from {rows(access.bars())} listed where id = any({ids})")
    .map(found => found.bar())
}

// An id that no bar has is left out.
pub fn by_id(edit tx: Tx, ids: [Int]) -> Map<Int, Bar> {
  claim every id: Int {
    if succeeds and result.get(id) is some(bar) { bar.id == id }
  }

  Map.of(with_ids(edit tx, ids), bar => (bar.id, bar))
}

// It may have left again since.
pub fn has_arrived(edit tx: Tx, id: Int) -> Bool {
  tx.one<Int>("select id from {access.holdings()} where bar_id = {id} limit 1") is not none
}

// A bar is known by its refiner and serial number, so one that comes back keeps its id and history.
pub data Stamp { refiner: Text, serial: Text }
pub Stamp is Row

pub fn with_stamps(edit tx: Tx, stamps: [Stamp]) -> List<Bar> {
  (serials, refiners) = (stamps.map(stamp => stamp.serial), stamps.map(stamp => stamp.refiner))
  found = tx.all<BarRow>("""
    select * from {rows(access.undisplaced_bars())} listed
    where (serial, refiner) in (select * from unnest({serials}::text[], {refiners}::text[]))
    """)
  found.map(each => each.bar())
}

// The bars that had this stamp until a correction.
pub fn once_stamped(edit tx: Tx, stamp: Stamp) -> List<Bar> {
  ids = tx.all<Int>("""
    select distinct bar_id from {access.corrections()}
    where old_serial = {stamp.serial} and old_refiner = {stamp.refiner}
    """)
  with_ids(edit tx, ids)
}

pub data Stamped { id: Int, refiner: Text, serial: Text }
pub Stamped is Row

// Every bar, with the stamp that it had before any of the `later` corrections.
pub fn stamped_before(later: sql.Rows<Corrections>) -> sql.Rows<Stamped> {
  """
    select id, coalesce(old_refiner, refiner) as refiner, coalesce(old_serial, serial) as serial
    from {access.bars()} left join (
      select distinct on (bar_id) bar_id, old_refiner, old_serial from {later}
      order by bar_id, correction.id) earliest on bar_id = bar.id
    """
}

fn show_bar(_: Caller<VaultStaff>, edit tx: Tx, id: Int) -> Bar { find(edit tx, id) }

data Filter is http.Query { serial: Text? = none, compartment_id: Int? = none }

fn list_bars(_: Caller<VaultStaff>, edit tx: Tx, filter: Filter, paging: Paging) -> Page<Bar> {
  var found = rows(access.undisplaced_bars())
  if filter.serial is some(serial) { found = found.where("serial = {serial}") }
  if filter.compartment_id is some(id) { found = found.where("compartment_id = {id}") }
  page = tx.page<BarRow>(found, "id", paging.page())
  Page { items: page.items.map(each => each.bar()), next: page.next }
}
