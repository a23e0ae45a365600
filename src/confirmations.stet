// A custodian confirms a move by reporting its seals. This judges each report, and has the move
// completed once two custodians agree.
import error
import json { Json }
import server/db { Tx }
import server/http
import server/verbs { Verbs }
import ./access { Bearer, Caller, Custodians }
import ./completion { complete }
import ./custody { Door, Report, SealChange }
import ./moves { MoveView }
import ./reports { Outcome }

pub fn add_routes(edit router: http.Router<Bearer>) {
  router.change("POST /moves/:id/confirmations", confirm)
}

// How often a custodian may be told that the seals disagree, on one move. With more, they could
// guess a colleague's seal without seeing the door.
const max_disagreements = 3

data NewReport is Json { seals: List<SealChange> }

data Confirmed is Json { outcome: Outcome, move: MoveView }

fn confirm(custodian: Caller<Custodians>, edit tx: Tx, id: Int, report: NewReport) -> Confirmed {
  // The reply says that the move is completed exactly when this call completed it.
  claim if succeeds { (result.outcome == :completed) == (complete returned _) }

  // The report that's saved is the one that was sent, with the outcome that's in the reply.
  claim before reports.save(_, _, move_id, saved, _) {
    move_id == id and is_permutation(saved, report.seals)
  }

  claim reports.save.calls.size <= 1
  claim if succeeds { reports.save(outcome: result.outcome) returned _ }

  // A warning about a seal is never refused, and no other report is taken for one.
  claim (check_seals returned :warning) == (succeeds and result.outcome == :wrong_old_seal)
  claim before check_seals(_, _, checked) { is_permutation(checked, report.seals) }

  // A second matching report always completes the move.
  claim if succeeds and result.outcome != :wrong_old_seal {
    any reports.standing(_, _, _) returned earlier {
      any reports.save(_, _, _, saved, _) returned _ {
        (result.outcome == :completed)
          == earlier.any(other => other.custodian_id != custodian.id and other.seals == saved)
      }
    }
  }

  // The custodian is told to wait exactly when nobody else has a report standing.
  claim if succeeds and result.outcome != :wrong_old_seal {
    any reports.standing(_, _, _) returned earlier {
      (result.outcome == :awaiting_second_custodian)
        == earlier.all(other => other.custodian_id == custodian.id)
    }
  }

  // A custodian who has a try left always has their report compared with the others'.
  claim after reports.count_disagreements(_, _, _) returned told {
    told >= 3 or reports.standing called
  }

  // Until the move is completed, the outcome is all that a custodian learns of the others' reports.
  // The rest of the reply is read before they are, and no refusal comes after.
  claim before moves.pending_view { reports.standing never called }
  claim if succeeds and result.outcome != :completed {
    any moves.pending_view(_, _) returned pending { result.move == pending }
  }

  claim if reports.standing returned _ and complete never called { succeeds }

  turn = access.take_turn(edit tx, custodian)
  move = moves.pending_view(edit tx, id)
  seals = report.seals.sorted_by(seal => seal.compartment_id)
  doors = find_doors(edit tx, move.opens)
  if check_seals(edit tx, doors, seals) == :warning {
    reports.save(edit tx, turn, id, seals, :wrong_old_seal)
    return Confirmed { outcome: :wrong_old_seal, move }
  }

  if reports.count_disagreements(edit tx, id, custodian.id) >= max_disagreements {
    fail error.conflict("You have no more tries at this move.", code: "too_many_tries")
  }

  earlier = reports.standing(edit tx, id, doors)
  if custody.dual_control(earlier, Report { custodian_id: custodian.id, seals }) is some(both) {
    reports.save(edit tx, turn, id, seals, :completed)
    complete(edit tx, turn, move, both)
    return Confirmed { outcome: :completed, move: moves.view(edit tx, id) }
  }

  is_alone = earlier.all(other => other.custodian_id == custodian.id)
  outcome: Outcome = if is_alone { :awaiting_second_custodian } else { :seals_disagree }
  reports.save(edit tx, turn, id, seals, outcome)
  Confirmed { outcome, move }
}

fn find_doors(edit tx: Tx, ids: [Int]) -> List<Door> {
  tx.all<Door>("""
    select id as compartment_id,
      (select number from {access.seals()} where compartment_id = compartment.id
        order by seal.id desc limit 1) as seal
    from {access.compartments()} where id = any({ids}) order by id
    """)
}

// A warning names an old seal that isn't on record. It's kept for the auditors, and never counts.
type Verdict = sound | warning

// Refuses a report that is neither sound nor a warning.
fn check_seals(edit tx: Tx, doors: [Door], seals: [SealChange]) -> Verdict {
  claim if succeeds and result == :sound { custody.seal_problem(doors, seals) is none }
  claim (succeeds and result == :warning) == (custody.seal_problem(doors, seals) == :wrong_old_seal)

  if custody.seal_problem(doors, seals) is some(problem) {
    match problem {
      :wrong_compartments => fail error.new(
        422,
        "List each compartment that the move opens, once.",
        code: "wrong_compartments",
      )
      :wrong_old_seal => return :warning
      :repeated_seal =>
        fail error.new(422, "Each compartment needs its own seal.", code: "repeated_seal")
    }
  }

  numbers: List<Text> = seals.map(seal => Text(seal.new_seal))
  if tx.one<Int>("select id from {access.seals()} where number = any({numbers}) limit 1")
      is not none {
    fail error.conflict("One of those seals has been used before.", code: "seal_used")
  }

  :sound
}
