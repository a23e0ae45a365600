// An officer puts right a bar's refiner or serial number, and auditors see each such correction.
import error
import json { Json }
import sql { Row }
import server/db { Page, Tx }
import server/http { Created }
import server/row
import server/row_ids { Id }
import server/verbs { Verbs }
import ./access { Auditors, Bearer, Caller, Corrections, Officers, Turn }
import ./bars { Bar, Stamp }
import ./queries { Paging }
import ./texts { Explanation, Mark }

pub fn add_routes(edit router: http.Router<Bearer>) {
  router.change("POST /bars/:id/corrections", correct)
  router.query("GET /bars/:id/corrections", list_corrections)
}

data Correction is Json, Row {
  id: Id<Corrections>,
  bar_id: Int,
  old_refiner: Text,
  old_serial: Text,
  refiner: Text,
  serial: Text,
  reason: Text,
  corrected_by: Int,
  corrected_at: Moment,
}

data NewCorrection is Json { refiner: Mark, serial: Mark, reason: Explanation }

fn correct(
  officer: Caller<Officers>,
  edit tx: Tx,
  id: Int,
  new: NewCorrection,
) -> Created<Correction> {
  // No move can reserve the bar between this look at it and the correction.
  claim before bars.find { access.take_turn returned _ }

  // What's saved is what the officer sent, for the bar that they named, and in their name.
  claim before apply(_, saved_in, saved_bar, saved_stamp, reason) {
    saved_in.account_id == officer.id
      and any bars.find(_, named) returned found { named == id and found == saved_bar }
      and saved_stamp.refiner == new.refiner
      and saved_stamp.serial == new.serial
      and reason == new.reason
  }

  turn = access.take_turn(edit tx, officer)
  bar = bars.find(edit tx, id)
  _ = bar.in_vault()
  bar.check_not_reserved()

  stamp = Stamp { refiner: new.refiner, serial: new.serial }
  check_stamp_is_free(edit tx, bar, stamp)
  Created(apply(edit tx, turn, bar, stamp, new.reason))
}

// Why a bar can't take a stamp. Each case has the id of the bar that's in its way.
type Clash = has_it(Int) | once_had_it(Int)

fn check_stamp_is_free(edit tx: Tx, bar: Bar, stamp: Stamp) {
  clash = find_clash(edit tx, bar, stamp) else return
  reason: error.Sentence = match clash {
    :has_it(id) => "Bar {id} has that refiner and serial number."
    :once_had_it(id) =>
      "Bar {id} once had that refiner and serial number, and is disputed or another depositor's."
  }

  fail error.conflict(reason, code: "stamp_taken")
}

fn find_clash(edit tx: Tx, bar: Bar, stamp: Stamp) -> Clash? {
  holders = bars.with_stamps(edit tx, [stamp])
  for at, holder in holders {
    invariant every earlier in holders[..at] {
      earlier.reserved_by_move is none and bars.has_arrived(id: earlier.id) returned false
    }

    if keeps_its_stamp(edit tx, holder) { return :has_it(holder.id) }
  }

  for other in bars.once_stamped(edit tx, stamp) {
    if must_not_pass_for(other, bar) { return :once_had_it(other.id) }
  }

  none
}

// Only a bar that has never arrived, and is in no pending deposit, can be displaced.
fn keeps_its_stamp(edit tx: Tx, holder: Bar) -> Bool {
  holder.reserved_by_move is not none or bars.has_arrived(edit tx, holder.id)
}

// A bar's old stamp may be the one that's really on it. Custodians would then fetch it whenever
// they were sent for the bar that took that stamp.
fn must_not_pass_for(other: Bar, bar: Bar) -> Bool {
  held = other.held else return false
  other.id != bar.id and (other.is_disputed or held.owner_id != bar.held?.owner_id)
}

fn apply(edit tx: Tx, turn: Turn, bar: Bar, stamp: Stamp, reason: Str) -> Correction {
  correction = record(edit tx, turn, bar, stamp, reason)
  displace_any_holder(edit tx, turn, stamp, correction.id)
  restamp(edit tx, turn, bar.id, stamp, correction.id)
  correction
}

fn record(edit tx: Tx, turn: Turn, bar: Bar, stamp: Stamp, reason: Str) -> Correction {
  row.required(tx.execute_one<Correction>("""
    insert into {turn.corrections()}
      (bar_id, old_refiner, old_serial, refiner, serial, reason, corrected_by, corrected_at, last_move_id)
    values ({bar.id}, {bar.refiner}, {bar.serial}, {stamp.refiner}, {stamp.serial}, {reason},
      {turn.account_id}, {turn.now}, (select max(move.id) from {access.moves()}))
    returning *
    """))
}

// There was no clash, so any bar that has the stamp now was only named by canceled deposits.
fn displace_any_holder(edit tx: Tx, turn: Turn, stamp: Stamp, correction_id: Id<Corrections>) {
  tx.execute("""
    update {turn.bars()} set displaced_by = {correction_id}
    where serial = {stamp.serial} and refiner = {stamp.refiner} and displaced_by is null
    """)
}

fn restamp(edit tx: Tx, turn: Turn, bar_id: Int, stamp: Stamp, correction_id: Id<Corrections>) {
  tx.must_change("""
    update {turn.bars()}
    set refiner = {stamp.refiner}, serial = {stamp.serial}, correction_id = {correction_id}
    where id = {bar_id}
    """)
}

fn list_corrections(_: Caller<Auditors>, edit tx: Tx, id: Int, paging: Paging) -> Page<Correction> {
  _ = bars.find(edit tx, id)
  tx.page<Correction>(access.corrections().where("bar_id = {id}"), "id", paging.page())
}
