// Custodians confirm a move, and it takes effect when two of them have reported the same seals.
import error
import json { AsText, Json }
import sql { Row }
import server/db { Page, Tx }
import server/http
import server/owned
import server/row
import server/verbs { Verbs }
import ./access { Auditors, Bearer, Caller, Custodians, Turn }
import ./completion { complete }
import ./custody { Confirmation, Door, SealChange }
import ./moves { MoveView }

pub fn add_routes(edit router: http.Router<Bearer>) {
  router.change("POST /moves/:id/confirmations", confirm)

  // Custodians can't read these, so each has to read the seals and not copy a colleague's.
  router.query("GET /moves/:id/confirmations", list_confirmations)
}

// How often a custodian may be told that the seals disagree, on one move. With more, they could
// guess a colleague's seal without seeing the door.
const max_disagreements = 3

data Report is Json { seals: List<SealChange> }

type Outcome = completed | awaiting_second_custodian | seals_disagree | wrong_old_seal
Outcome is Json
Outcome is Row

data Confirmed is Json { outcome: Outcome, move: MoveView }

fn confirm(custodian: Caller<Custodians>, edit tx: Tx, id: Int, report: Report) -> Confirmed {
  // The reply says that the move is completed exactly when this call completed it.
  claim if succeeds { (result.outcome == :completed) == (complete returned _) }

  // The report that's saved is the one that was sent, with the outcome that's in the reply.
  claim before save_report(_, _, move_id, saved, _) {
    move_id == id and is_permutation(saved, report.seals)
  }

  claim save_report.calls.size <= 1
  claim if succeeds { save_report(outcome: result.outcome) returned _ }

  // A warning about a seal is never refused, and no other report is taken for one.
  claim (check_seals returned :warning) == (succeeds and result.outcome == :wrong_old_seal)
  claim before check_seals(_, _, checked) { is_permutation(checked, report.seals) }

  // A second matching report always completes the move.
  claim if succeeds and result.outcome != :wrong_old_seal {
    any standing_confirmations(_, _, _) returned earlier {
      any save_report(_, _, _, saved, _) returned _ {
        (result.outcome == :completed)
          == earlier.any(other => other.custodian_id != custodian.id and other.seals == saved)
      }
    }
  }

  // The custodian is told to wait exactly when nobody else has a report standing.
  claim if succeeds and result.outcome != :wrong_old_seal {
    any standing_confirmations(_, _, _) returned earlier {
      (result.outcome == :awaiting_second_custodian)
        == earlier.all(other => other.custodian_id == custodian.id)
    }
  }

  // A custodian who has a try left always has their report compared with the others'.
  claim after count_disagreements(_, _, _) returned told {
    told >= 3 or standing_confirmations called
  }

  // Until the move is completed, the outcome is all that a custodian learns of the others' reports.
  // The rest of the reply is read before they are, and no refusal comes after.
  claim before moves.pending_view { standing_confirmations never called }
  claim if succeeds and result.outcome != :completed {
    any moves.pending_view(_, _) returned pending { result.move == pending }
  }

  claim if standing_confirmations returned _ and complete never called { succeeds }

  turn = access.take_turn(edit tx, custodian)
  move = moves.pending_view(edit tx, id)
  seals = report.seals.sorted_by(seal => seal.compartment_id)
  doors = find_doors(edit tx, move.opens)
  if check_seals(edit tx, doors, seals) == :warning {
    save_report(edit tx, turn, id, seals, :wrong_old_seal)
    return Confirmed { outcome: :wrong_old_seal, move }
  }

  if count_disagreements(edit tx, id, custodian.id) >= max_disagreements {
    fail error.conflict("You have no more tries at this move.", code: "too_many_tries")
  }

  earlier = standing_confirmations(edit tx, id, doors)
  if custody.dual_control(earlier, Confirmation { custodian_id: custodian.id, seals })
      is some(both) {
    save_report(edit tx, turn, id, seals, :completed)
    complete(edit tx, turn, move, both)
    return Confirmed { outcome: :completed, move: moves.view(edit tx, id) }
  }

  is_alone = earlier.all(other => other.custodian_id == custodian.id)
  outcome: Outcome = if is_alone { :awaiting_second_custodian } else { :seals_disagree }
  save_report(edit tx, turn, id, seals, outcome)
  Confirmed { outcome, move }
}

// access.take_turn has checked that the account's token is still the one that the caller sent.
fn save_report(edit tx: Tx, turn: Turn, move_id: Int, seals: [SealChange], outcome: Outcome) {
  tx.execute("""
    insert into {turn.confirmations()} (move_id, custodian_id, confirmed_at, seals, outcome, token_id)
    values ({move_id}, {turn.account_id}, {turn.now}, {AsText(copy seals)}, {outcome},
      (select account.token_id from {access.accounts()} where account.id = {turn.account_id}))
    """)
}

fn find_doors(edit tx: Tx, ids: [Int]) -> List<Door> {
  tx.all<Door>("""
    select id as compartment_id,
      (select number from {access.seals()} where compartment_id = compartment.id
        order by seal.id desc limit 1) as seal
    from {access.compartments()} where id = any({ids}) order by id
    """)
}

// A warning names an old seal that isn't on record. It's kept for the auditors, and never counts.
type ReportKind = sound | warning

// Refuses a report that's of neither kind.
fn check_seals(edit tx: Tx, doors: [Door], seals: [SealChange]) -> ReportKind {
  claim if succeeds and result == :sound { custody.seal_problem(doors, seals) is none }
  claim (succeeds and result == :warning) == (custody.seal_problem(doors, seals) == :wrong_old_seal)

  if custody.seal_problem(doors, seals) is some(problem) {
    match problem {
      :wrong_compartments => fail error.new(
        422,
        "List each compartment that the move opens, once.",
        code: "wrong_compartments",
      )
      :wrong_old_seal => return :warning
      :repeated_seal =>
        fail error.new(422, "Each compartment needs its own seal.", code: "repeated_seal")
    }
  }

  numbers: List<Text> = seals.map(seal => Text(seal.new_seal))
  if tx.one<Int>("select id from {access.seals()} where number = any({numbers}) limit 1")
      is not none {
    fail error.conflict("One of those seals has been used before.", code: "seal_used")
  }

  :sound
}

fn count_disagreements(edit tx: Tx, move_id: Int, custodian_id: Int) -> Int {
  row.required(tx.one<Int>("""
    select count(*) from {access.confirmations()}
    where move_id = {move_id} and custodian_id = {custodian_id} and outcome = 'seals_disagree'
    """))
}

data Latest is Row { custodian_id: Int, seals: AsText<List<SealChange>> }

// The reports that count. That's each custodian's latest, unless it's a warning, their account has
// since been closed, its token or one of its old seals has been replaced, or a retest has changed
// the figures of one of the move's bars.
fn standing_confirmations(edit tx: Tx, move_id: Int, doors: [Door]) -> List<Confirmation> {
  latest = tx.all<Latest>("""
    select custodian_id, seals
    from (
      select distinct on (custodian_id) * from {access.confirmations()}
      where move_id = {move_id} order by custodian_id, id desc) latest
    join {access.accounts()} on account.id = custodian_id
    where is_open and latest.token_id is not distinct from account.token_id
      and outcome is distinct from 'wrong_old_seal'
      and not exists (
        select 1 from {access.move_bars()} join {access.retests()} on retest.bar_id = move_bar.bar_id
        where move_bar.move_id = {move_id}
          and (gross_after_mg, fineness_after_ppm) <> (gross_before_mg, fineness_before_ppm)
          and coalesce(last_report_id >= latest.id, tested_at > latest.confirmed_at))
    order by custodian_id
    """)
  latest
    .map(each => Confirmation { custodian_id: each.custodian_id, seals: each.seals.value })
    .filter(each => each.is_up_to_date(doors))
}

data Recorded is Json, Row {
  id: Int,
  custodian_id: Int,
  confirmed_at: Moment,
  seals: AsText<List<SealChange>>,
  outcome: Outcome?,  // These are none if the report, or its token, is older than their record.
  token_issued_at: Moment?,
}

fn list_confirmations(
  _: Caller<Auditors>,
  edit tx: Tx,
  id: Int,
  paging: owned.Wanted<100>,
) -> Page<Recorded> {
  _ = moves.find(edit tx, id)
  recorded: sql.Rows<Recorded> = """
    select confirmation.id, custodian_id, confirmed_at, seals, outcome, issued_at as token_issued_at
    from {access.confirmations()} left join {access.token_issues()} on token_issue.id = token_id
    where move_id = {id}
    """
  tx.page<Recorded>(recorded, "id", paging.page())
}
