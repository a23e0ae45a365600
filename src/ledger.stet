// Each change to a depositor's pure total gets an entry, with the balance after it. The entries are
// what a statement lists, and they keep their order even if several have the same time.
import json { Json }
import sql { Row }
import server/db { Tx }
import ./access { Entries, Turn }
import ./moves { MoveView }

pub type Kind = deposit | withdrawal | handover | retest
pub Kind is Json
pub Kind is Row

data Change { owner_id: Int, kind: Kind, change_mg: Int }

// What a move does to each depositor's total, once it's completed.
fn changes_of(kind: moves.Kind, owner_id: Int?, new_owner_id: Int?, pure_mg: Int) -> List<Change> {
  // The depositors' totals change by just what the vault's does.
  claim result.sum(change => change.change_mg) == match kind {
    :deposit => pure_mg
    :withdrawal => -pure_mg
    else => 0
  }

  // Nobody loses gold by a move that isn't in their name.
  claim if pure_mg >= 0 {
    every change in result { change.change_mg >= 0 or change.owner_id == owner_id }
  }

  match (kind, owner_id, new_owner_id) {
    (:transfer | :reseal, _, _) => []
    (:deposit, some(id), none) => [Change { owner_id: id, kind: :deposit, change_mg: pure_mg }]
    (:withdrawal, some(id), none) => [
      Change { owner_id: id, kind: :withdrawal, change_mg: -pure_mg },
    ]
    (:handover, some(payer_id), some(payee_id)) => [
      Change { owner_id: payer_id, kind: :handover, change_mg: -pure_mg },
      Change { owner_id: payee_id, kind: :handover, change_mg: pure_mg },
    ]
    else => panic("the database gives each kind of move its owners")
  }
}

pub fn enter_move(edit tx: Tx, turn: Turn, view: MoveView) {
  move = view.move.value
  for change in changes_of(move.kind, move.owner_id, move.new_owner_id, view.totals.pure_mg) {
    enter(edit tx, turn, change, move_id: move.id.value)
  }
}

pub fn enter_retest(edit tx: Tx, turn: Turn, retest_id: Int, owner_id: Int, change_mg: Int) {
  enter(edit tx, turn, Change { owner_id, kind: :retest, change_mg }, retest_id: retest_id)
}

fn enter(edit tx: Tx, turn: Turn, change: Change, move_id: Int? = none, retest_id: Int? = none) {
  balance_mg = last_balance(edit tx, entries_of(change.owner_id)) + change.change_mg
  tx.execute("""
    insert into {turn.entries()} (owner_id, at, kind, move_id, retest_id, change_mg, balance_mg)
    values ({change.owner_id}, {turn.now}, {change.kind}, {move_id}, {retest_id},
      {change.change_mg}, {balance_mg})
    """)
}

pub fn entries_of(owner_id: Int) -> sql.Rows<Entries> {
  access.entries().where("owner_id = {owner_id}")
}

// A depositor has nothing until its first entry.
pub fn last_balance(edit tx: Tx, entries: sql.Rows<Entries>) -> Int {
  tx.one<Int>("select balance_mg from {entries} order by at desc, id desc limit 1") else 0
}
