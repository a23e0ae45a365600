// Makes a move take effect. This is the only place where bars move or change hands, or seals
// change.
import sql { Row }
import server/db { Tx }
import ./access { Holdings, Seals, Turn }
import ./custody { DualControl }
import ./gold { Assay }
import ./ledger
import ./moves { Line, Move, MoveView }

data NewHolding is Row {
  bar_id: Int,
  owner_id: Int,
  compartment_id: Int,
  assay: Assay,
  since: Moment,
  begun_by_move: Int,
}

data NewSeal is Row { number: Text, compartment_id: Int, move_id: Int, applied_at: Moment }

pub fn complete(edit tx: Tx, turn: Turn, view: MoveView, both: DualControl) {
  // It adds the seals that both custodians reported, and no others.
  claim if succeeds { Tx.insert_all<Seals, sql.Everyone, NewSeal> returned _ }
  claim before Tx.insert_all<Seals, sql.Everyone, NewSeal>(_, _, added, _) {
    added.size == both.seals.size and every i, seal in added {
      seal.number == both.seals[i].new_seal and seal.compartment_id == both.seals[i].compartment_id
    }
  }

  // Unless they leave the vault, all of the move's bars arrive where it says, with their figures.
  // A deposit's are its depositor's. A handover's stay where they were, and are the new owner's.
  claim if succeeds and view.move.value.kind != :withdrawal {
    Tx.insert_all<Holdings, sql.Everyone, NewHolding> returned _
  }

  claim before Tx.insert_all<Holdings, sql.Everyone, NewHolding>(_, _, added, _) {
    added.size == view.bars.size and every i, holding in added {
      holding.bar_id == view.bars[i].id.value
        and holding.assay == view.bars[i].assay
        and match view.move.value.kind {
          :deposit => view.move.value.compartment_id == holding.compartment_id
            and view.move.value.owner_id == holding.owner_id
          :transfer => view.move.value.compartment_id == holding.compartment_id
          :handover => view.bars[i].from_compartment_id == holding.compartment_id
            and view.move.value.new_owner_id == holding.owner_id
          :withdrawal | :reseal => false
        }
    }
  }

  move = view.move.value
  move_id = move.id.value
  tx.must_change("""
    update {turn.moves()}
    set status = 'completed', ended_at = {turn.now},
      first_custodian_id = {both.first_id}, second_custodian_id = {both.second_id}
    where id = {move_id} and status = 'pending'
    """)

  last_owners = end_holdings(edit tx, turn, move_id, view.bars.map(bar => bar.id.value))
  if move.kind != :withdrawal {
    arriving = view.bars.map(bar => next_holding(move, bar, last_owners, turn.now))
    _ = tx.insert_all(turn.holdings(), arriving)
  }

  _ = tx.insert_all(
    turn.seals(),
    both.seals.map(seal => NewSeal {
      number: seal.new_seal,
      compartment_id: seal.compartment_id,
      move_id,
      applied_at: turn.now,
    }),
  )
  ledger.enter_move(edit tx, turn, view)
}

data EndedHolding is Row { bar_id: Int, owner_id: Int }

// Returns the owner that each bar had, by its id. A deposit's bars had none.
fn end_holdings(edit tx: Tx, turn: Turn, move_id: Int, bar_ids: [Int]) -> Map<Int, Int> {
  ended = tx.execute_all<EndedHolding>("""
    update {turn.holdings()} set until = {turn.now}, ended_by_move = {move_id}
    where bar_id = any({bar_ids}) and until is null returning bar_id, owner_id
    """)
  Map.of(ended, holding => (holding.bar_id, holding.owner_id))
}

// Where a bar is after its move, and whose it is.
fn next_holding(move: Move, bar: Line, last_owners: Map<Int, Int>, now: Moment) -> NewHolding {
  (compartment_id, owner_id) = match move.kind {
    :deposit => (move.compartment_id, move.owner_id)
    :transfer => (move.compartment_id, last_owners.get(bar.id.value))
    :handover => (bar.from_compartment_id, move.new_owner_id)
    :withdrawal | :reseal => panic("no bar arrives by a {move.kind}")
  }

  NewHolding {
    bar_id: bar.id.value,
    owner_id: owner_id else panic("the database gives a {move.kind}'s bars an owner"),
    compartment_id: compartment_id else panic("the database gives a {move.kind}'s bars a place"),
    assay: bar.assay,
    since: now,
    begun_by_move: move.id.value,
  }
}
