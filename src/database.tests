// Sends the database writes that no route would, to see that it refuses them by itself. It also
// checks that the files in database/tables/ describe it as it is.
import keys
import sql
import server/scenarios { day, hour, move_clock }
import server/test_db
import ./helpers {
  Vault, admin, house, issue_token, n1, n2, north, report, s1, south, with_depositors, with_server,
  with_vault,
}

with scenarios, Keys, keys.KeyChecks = helpers.test_keys()

// Sends the statements in one transaction. Returns Postgres's error, or none if they were saved.
fn database_error(statements: [Sql]) -> Text? {
  with db.Pool = db.new_pool(), db.Db = test_db.of_scene() {
    db.transaction(tx => {
      for statement in statements { tx.execute(db.unchecked(statement)) }
    }) catch e {
      return "{e.detail()}"
    }
  }

  none
}

fn expect_saved(statements: [Sql]) { expect database_error(statements) is none }

fn expect_breaks(rule: Str, statements: [Sql]) {
  expect database_error(statements) is some(detail) and detail.contains(rule)
}

// Each case is a rule, and a write that it has to refuse.
fn expect_each_breaks(cases: [(Str, Sql)]) {
  for (rule, statement) in cases { expect_breaks(rule, [statement]) }
}

test "the database refuses a write that breaks a rule" {
  with_vault(vault => {
    // Move 2 is a pending withdrawal of bar 1, which only cy has confirmed. Di disagrees.
    vault.deposit(1, [1_000, 2_000])
    _ = vault.request_withdrawal(1_000, 10)
    _ = report(vault.cy, 2, [(1, "M1-C1", "X1")])
    _ = report(vault.di, 2, [(1, "M1-C1", "X2")])
    _ = vault.request_transfer(2, [2])

    cases: List<(Str, Sql)> = [
      ("move_bar_check", "update move_bar set pure_mg = 1001 where move_id = 2"),
      ("withdrawal_within_tolerance", "update move set requested_mg = 1011 where id = 2"),
      ("reserved_once", "insert into move_bar select 3, 'pending', 1, 1, 0, 0, 0"),
      ("disputed_bar_is_not_offered", "insert into dispute values (1, 1, 'Odd', 3, now())"),
      ("only_custodians_confirm", "insert into confirmation values (9, 2, 2, now(), '[]')"),
      (
        "two_custodians",
        """
          update move set status = 'completed', ended_at = now(), first_custodian_id = 3,
            second_custodian_id = 3 where id = 2
          """,
      ),
      (
        "custodians_agreed",
        """
          update move set status = 'completed', ended_at = now(), first_custodian_id = 3,
            second_custodian_id = 4 where id = 2
          """,
      ),
      ("ended_move_is_final", "update move set requested_by = 3 where id = 1"),
      ("seal_follows_a_move", "insert into seal values (9, 'X1', 1, 2, now())"),
      (
        "in_one_place",
        "insert into holding values (9, 1, 2, 0, 0, 0, now(), null, 1, null, null, null, 1)",
      ),
      (
        "holding_starts_open",
        "insert into holding values (9, 1, 2, 0, 0, 0, now(), now(), 1, 1, null, null, 1)",
      ),
      (
        "bars_leave_with_their_move",
        "update holding set until = now(), ended_by_move = 2 where id = 1",
      ),
      ("holding_only_ends", "update holding set compartment_id = 2"),
      ("holding_is_kept", "delete from holding"),
      ("seal_is_final", "update seal set number = 'X1'"),
      ("seal_is_kept", "delete from seal"),
    ]
    expect_each_breaks(cases)
  })
}

// Move 1 brought bars 1 to 3 into compartment 1, and move 2 withdrew bar 1. Bar 2 has been
// retested. Dispute 1 is resolved, and dispute 2, of bar 3, is open. Ed's account, which is 5, is
// closed.
// Two moves are pending: 3 is a deposit of bar 4, and 4 is a transfer of bar 2 to compartment 2.
fn with_history(scene: fn(Vault)) {
  with_vault(vault => {
    vault.deposit(1, [1_000, 2_000, 4_000])
    vault.complete(vault.request_withdrawal(1_000, 0))
    expect vault.retest(2, 1_999, 1_000_000).status() == 201
    expect vault.resolve(vault.dispute(3).int_at("id")).status() == 200
    expect vault.dispute(3).status() == 201
    expect admin().delete("/accounts/5").status() == 204
    expect vault.request_deposit(1, [("S4", 8_000, 1_000_000)]).status() == 201
    expect vault.request_transfer(2, [2]).status() == 201
    scene(vault)
  })
}

test "what has been recorded can't be edited" {
  with_history(_ => expect_each_breaks([
    ("bar_changes_only_by_correction", "update bar set serial = 'OTHER' where id = 1"),
    ("compartment_is_final", "update compartment set name = 'OTHER' where id = 1"),
    ("compartment_is_final", "update compartment set added_at = added_at - interval '1 day'"),
    ("depositor_is_final", "update depositor set name = 'Other' where id = 1"),
    ("confirmation_is_final", "update confirmation set confirmed_at = '2020-01-01'"),
    ("token_issue_is_final", "update token_issue set issued_at = '2020-01-01'"),
    ("entry_is_final", "update entry set balance_mg = 1"),
    ("retest_is_final", "update retest set vault_before_mg = 1"),
    ("move_bar_is_final", "update move_bar set gross_mg = 5, pure_mg = 5 where bar_id = 3"),
    ("move_bar_is_final", "update move_bar set gross_mg = 5, pure_mg = 5 where move_id = 3"),
    ("move_bar_is_final", "update move_bar set bar_id = 3 where move_id = 4"),
    ("move_bar_is_final", "update move_bar set move_id = 3 where move_id = 4"),
    ("move_bar_is_final", "update move_bar set from_compartment_id = 3 where move_id = 4"),
    ("request_is_final", "update move set compartment_id = 3 where id = 4"),
    ("request_is_final", "update move set recipient = 'Me' where id = 4"),
    ("dispute_only_resolves", "update dispute set bar_id = 2 where id = 2"),
    ("dispute_only_resolves", "update dispute set resolution = 'Other' where id = 1"),
    ("account_keeps_its_role", "update account set role = 'custodian' where id = 2"),
    ("account_keeps_its_role", "update account set name = 'other' where id = 3"),
    ("account_keeps_its_role", "update account set is_open = true where id = 5"),
    ("clock_never_runs_backward", "update vault set clock = clock - interval '1 second'"),
  ]))
}

// A foreign key doesn't notice if the same statement puts a row with that id back.
test "what has been recorded can't be deleted, or swapped for something else" {
  with_history(_ => expect_each_breaks([
    ("move_bar_is_kept", "delete from move_bar where move_id = 1"),
    ("move_bar_is_kept", "delete from move_bar where move_id = 4"),
    ("entry_is_kept", "delete from entry where id = 2"),
    ("dispute_is_kept", "delete from dispute where id = 2"),
    ("compartment_is_kept", "delete from compartment where id = 3"),
    ("vault_is_kept", "delete from vault"),
    (
      "depositor_is_kept",
      "with gone as (delete from depositor returning *) insert into depositor select * from gone",
    ),
    (
      "account_is_kept",
      """
        with gone as (delete from account where id = 5 returning *)
        insert into account select * from gone
        """,
    ),
    (
      "bar_is_kept",
      """
        with gone as (delete from bar where id = 1 returning *)
        insert into bar select id, refiner, 'OTHER' from gone
        """,
    ),
    (
      "move_is_kept",
      "with gone as (delete from move where id = 3 returning *) insert into move select * from gone",
    ),
    (
      "confirmation_is_kept",
      """
        with gone as (delete from confirmation where id = 1 returning *)
        insert into confirmation select * from gone
        """,
    ),
    (
      "token_issue_is_kept",
      """
        with gone as (delete from token_issue where id = 1 returning *)
        insert into token_issue select * from gone
        """,
    ),
    (
      "retest_is_kept",
      """
        with gone as (delete from retest returning *)
        insert into retest (id, bar_id, owner_id, compartment_id, assayer_id, tested_at,
          gross_before_mg, fineness_before_ppm, pure_before_mg,
          gross_after_mg, fineness_after_ppm, pure_after_mg, compartment_before_mg, vault_before_mg)
        select id, 2, 1, 1, 6, tested_at, 2000, 1000000, 2000, 1999, 1000000, 1999, 1, 1 from gone
        """,
    ),
  ]))
}

const tables: List<Literal> = [
  "account", "bar", "compartment", "confirmation", "correction", "depositor", "dispute", "entry",
  "holding", "move", "move_bar", "retest", "seal", "token_issue", "vault",
]

fn first_column(query: Sql) -> List<Text> { test_db.rows(query).filter_map(row => row[0]) }

test "no table can be emptied" {
  with_history(_ => {
    expect_saved(as_written(correction_by_hand()))

    // A table that's added later fails this until it's listed above, unless it's the library's.
    found = first_column("""
      select tablename from pg_tables
      where schemaname = 'public' and tablename !~ '^st_|^acted_once$' order by 1
      """)
    expect found == tables.map(table => Text(table))

    for table in tables {
      expect database_error(["delete from {Sql.name(table)}"]) is not none
      expect database_error(["truncate {Sql.name(table)} cascade"]) is not none
    }
  })
}

// These tests write a whole change by hand, with a statement for each part. A case is a rule, a
// part, and a wrong statement to send in its place. The change is saved when no part is wrong.
fn expect_only_as_written(parts: [(Str, Sql)], cases: [(Str, Str, Sql)]) {
  for (rule, spoiled, wrong) in cases {
    statements = parts.map(((part, right)) => if part == spoiled { wrong } else { right })
    expect_breaks(rule, statements)
  }

  expect_saved(as_written(parts))
}

fn as_written(parts: [(Str, Sql)]) -> List<Sql> { parts.map(((_, right)) => right) }

const take_turn: Sql = "update vault set clock = greatest(clock, clock_timestamp())"
const left_out: Sql = "select 1"

fn reports(move_id: Int, seals: Str) -> Sql {
  """
    insert into confirmation (move_id, custodian_id, confirmed_at, seals, token_id, outcome)
    select {move_id}, id, clock, {seals}::text::jsonb, token_id,
      case id when 3 then 'awaiting_second_custodian' else 'completed' end
    from account, vault where id in (3, 4)
    """
}

fn completion(move_id: Int) -> Sql {
  """
    update move set status = 'completed', ended_at = (select clock from vault),
      first_custodian_id = 3, second_custodian_id = 4 where id = {move_id}
    """
}

fn departure(bar_ids: [Int], move_id: Int) -> Sql {
  """
    update holding set until = (select clock from vault), ended_by_move = {move_id}
    where bar_id = any({bar_ids}) and until is null
    """
}

// `values` has a row for each holding: its bar, compartment, gross weight, fineness and move.
fn arrivals(values: Sql, owner_id: Int = house) -> Sql {
  """
    insert into holding
      (bar_id, owner_id, compartment_id, gross_mg, fineness_ppm, pure_mg, since, begun_by_move)
    select bar, {owner_id}, place, gross, fineness, gross::bigint * fineness / 1000000, clock, move
    from vault, (values {values}) listed (bar, place, gross, fineness, move)
    """
}

// `values` has a row for each seal: its number, compartment and move.
fn seals(values: Sql) -> Sql {
  """
    insert into seal (number, compartment_id, move_id, applied_at)
    select listed.*, clock from vault, (values {values}) listed
    """
}

const transfer_seals: Str =
  `[{"compartment_id":1,"old_seal":"M2-C1","new_seal":"X1"},{"compartment_id":2,"new_seal":"X2"}]`

// Completes move 4 of `with_history`.
fn transfer_by_hand() -> List<(Str, Sql)> {
  [
    ("turn", take_turn),
    ("reports", reports(4, transfer_seals)),
    ("move", completion(4)),
    ("leave", departure([2], 4)),
    ("arrive", arrivals("(2, 2, 1999, 1000000, 4)")),
    ("seals", seals("('X1', 1, 4), ('X2', 2, 4)")),
  ]
}

test "a completed move takes exactly its bars, as they are, to where it says" {
  with_history(_ => expect_only_as_written(transfer_by_hand(), [
    ("bars_arrive_with_their_move", "arrive", left_out),
    ("bars_arrive_with_their_move", "arrive", arrivals("(2, 3, 1999, 1000000, 4)")),
    ("bars_arrive_with_their_move", "arrive", arrivals("(2, 2, 3998, 500000, 4)")),
    ("bars_arrive_with_their_move", "arrive", arrivals("(1, 2, 1999, 1000000, 4)")),
    (
      "bars_arrive_with_their_move",
      "arrive",
      arrivals("(2, 2, 1999, 1000000, 4), (1, 2, 1000, 1000000, 4)"),
    ),
    ("in_one_place", "leave", left_out),
    ("bars_leave_with_their_move", "leave", departure([2, 3], 4)),
    ("bars_leave_with_their_move", "leave", departure([2], 2)),
    (
      "bars_leave_with_their_move",
      "leave",
      "update holding set until = since, ended_by_move = 4 where bar_id = 2 and until is null",
    ),
    (
      "holding_keeps_its_start",
      "leave",
      """
        update holding set until = (select clock from vault), ended_by_move = 4, id = 0
        where bar_id = 2 and until is null
        """,
    ),
  ]))
}

test "a deposit or a withdrawal isn't completed with no bar moving" {
  with_history(vault => {
    expect_breaks("bars_arrive_with_their_move", [take_turn, reports(3, "[]"), completion(3)])

    expect vault.resolve(2).status() == 200
    expect vault.request_withdrawal(4_000, 0).int_at("id") == 5
    expect_breaks("bars_leave_with_their_move", [take_turn, reports(5, "[]"), completion(5)])
  })
}

test "an old move or retest can't be cited again, to bring back a bar that has left" {
  with_history(vault => {
    vault.cancel(4)
    vault.complete(vault.request_withdrawal(1_999, 0))
    expect_each_breaks([
      ("bars_arrive_with_their_move", holding_again("begun_by_move = 1 and bar_id = 1")),
      ("retest_changes_one_holding", holding_again("begun_by_retest = 1")),
      (
        "bars_leave_with_their_move",
        """
          update holding set until = (select ended_at from move where id = 2), ended_by_move = 2
          where bar_id = 3
          """,
      ),
    ])
  })
}

fn holding_again(which: Sql) -> Sql {
  """
    insert into holding (bar_id, owner_id, compartment_id, gross_mg, fineness_ppm, pure_mg, since,
      begun_by_move, begun_by_retest)
    select bar_id, owner_id, compartment_id, gross_mg, fineness_ppm, pure_mg, since,
      begun_by_move, begun_by_retest
    from holding where {which}
    """
}

test "a completed move seals just what it opens, with the numbers that were reported" {
  with_history(_ => expect_only_as_written(transfer_by_hand(), [
    ("move_seals_what_it_opens", "seals", left_out),
    ("move_seals_what_it_opens", "seals", seals("('X2', 2, 4)")),
    ("move_seals_what_it_opens", "seals", seals("('X1', 1, 4)")),
    ("move_seals_what_it_opens", "seals", seals("('X1', 1, 4), ('X2', 2, 4), ('X3', 3, 4)")),
    ("seals_are_as_reported", "seals", seals("('X1', 1, 4), ('OTHER', 2, 4)")),
    ("seals_are_as_reported", "seals", seals("('X2', 1, 4), ('X1', 2, 4)")),
    ("seals_are_as_reported", "reports", reports(4, "[]")),
    ("seals_are_as_reported", "reports", reports(4, transfer_seals.replace("M2-C1", "M1-C1"))),
    (
      "new_seal_is_the_latest",
      "seals",
      "insert into seal select 0, 'X1', 1, 4, clock from vault union select 9, 'X2', 2, 4, clock from vault",
    ),
    ("custodians_agreed", "reports", left_out),
  ]))
}

test "a report that was taken back, or is from a closed account, doesn't complete a move" {
  custodian_id = each(3, 4)
  spoiler: (Str, Sql) = each(
    ("seals_are_as_reported", report_by(custodian_id, 4, "[]")),
    ("warning_completes_nothing", report_by(custodian_id, 4, transfer_seals, "wrong_old_seal")),
    (
      "custodians_accounts_are_open",
      "update account set is_open = false, token_hash = null where id = {custodian_id}",
    ),
  )
  with_history(_ => {
    parts = transfer_by_hand() + [("then", left_out)]
    expect_only_as_written(parts, [(spoiler.0, "then", spoiler.1)])
  })
}

fn report_by(custodian_id: Int, move_id: Int, listed: Str, told: Str = "seals_disagree") -> Sql {
  """
    insert into confirmation (move_id, custodian_id, confirmed_at, seals, token_id, outcome)
    select {move_id}, id, clock, {listed}::text::jsonb, token_id, {told}::text
    from account, vault where id = {custodian_id}
    """
}

test "a report whose token has been replaced doesn't complete a move" {
  custodian_id = each(3, 4)
  with_history(_ => {
    expect_saved([take_turn, reports(4, transfer_seals)])
    _ = issue_token("replaced", custodian_id)
    expect_only_as_written(transfer_by_hand(), [
      ("custodians_hold_their_tokens", "reports", left_out),
    ])
  })
}

fn token_issue(account_id: Int, date: Sql) -> Sql {
  "insert into token_issue values (99, {account_id}, {date})"
}

fn new_token(account_id: Int) -> Sql {
  "update account set token_hash = 'new', token_id = 99 where id = {account_id}"
}

test "no token is issued without a record, and a report names the one that its custodian holds" {
  with_history(_ => {
    parts: List<(Str, Sql)> = [
      ("turn", take_turn),
      ("issue", token_issue(3, "(select clock from vault)")),
      ("account", new_token(3)),
      ("report", report_by(3, 4, "[]")),
    ]
    expect_each_breaks([
      ("new_token_is_recorded", "update account set token_hash = 'new' where id = 3"),
      ("account_starts_with_no_token", "insert into account values (9, 'bo', 'custodian', 'new')"),
    ])

    // Cy's first token was the second to be issued.
    with_old_token: Sql =
      "insert into confirmation select 99, 4, 3, clock, '[]', 2, 'seals_disagree' from vault"
    expect_only_as_written(parts, [
      ("account_has_its_latest_token", "account", left_out),
      ("account_has_its_latest_token", "issue", token_issue(4, "(select clock from vault)")),
      ("new_token_is_recorded", "account", "update account set token_id = 99 where id = 3"),
      ("report_names_its_token", "report", with_old_token),
    ])
  })
}

test "a report isn't saved without its outcome" {
  with_history(
    _ => expect_only_as_written(
      [("turn", take_turn), ("it", report_by(3, 4, "[]"))],
      [
        (
          "report_has_its_outcome",
          "it",
          "insert into confirmation select 99, 4, 3, clock, '[]', 2 from vault",
        ),
      ],
    )
  )
}

test "after three disagreements, only a custodian's warnings are saved" {
  with_history(_ => {
    for _ in 0..3 { expect_saved([take_turn, report_by(3, 4, "[]")]) }

    for told in ["seals_disagree", "awaiting_second_custodian", "completed"] {
      expect_breaks("custodian_has_three_tries", [take_turn, report_by(3, 4, "[]", told)])
    }

    expect_saved([take_turn, report_by(3, 4, "[]", "wrong_old_seal")])
  })
}

test "a move that has ended gets no more seals or reports, and none is added as ended" {
  with_history(vault => {
    vault.cancel(3)
    expect_each_breaks([
      (
        "move_seals_what_it_opens",
        """
          insert into seal (number, compartment_id, move_id, applied_at)
          select 'X3', 3, id, ended_at from move where id = 1
          """,
      ),
      ("report_is_of_a_pending_move", report_by(3, 1, "[]")),
      ("report_is_of_a_pending_move", report_by(3, 3, "[]")),
      (
        "move_starts_pending",
        """
          insert into move (kind, status, compartment_id, requested_by, requested_at, ended_at)
          select 'reseal', 'canceled', 1, 2, clock, clock from vault
          """,
      ),
    ])
  })
}

// `values` are the assayer, the bar's weight before, and the compartment's and the vault's totals.
fn retest_of_bar_2(values: Sql, owner_id: Int = house) -> Sql {
  """
    insert into retest (id, bar_id, owner_id, compartment_id, assayer_id, tested_at,
      gross_before_mg, fineness_before_ppm, pure_before_mg,
      gross_after_mg, fineness_after_ppm, pure_after_mg, compartment_before_mg, vault_before_mg)
    select 2, 2, {owner_id}, 1, assayer, clock, gross, 1000000, gross, 1990, 1000000, 1990, compartment, total
    from vault, (values ({values})) given (assayer, gross, compartment, total)
    """
}

fn retested_holding(compartment_id: Int, weight: Int, owner_id: Int = house) -> Sql {
  """
    insert into holding
      (bar_id, owner_id, compartment_id, gross_mg, fineness_ppm, pure_mg, since, begun_by_retest)
    select 2, {owner_id}, {compartment_id}, {weight}, 1000000, {weight}, clock, 2 from vault
    """
}

// `values` has a row for each entry: its owner, kind, move, retest, change and balance.
fn entries(values: Sql, date: Sql = "clock") -> Sql {
  """
    insert into entry (owner_id, at, kind, move_id, retest_id, change_mg, balance_mg)
    select owner, {date}, kind, move::bigint, retest::bigint, change, balance
    from vault, (values {values}) listed (owner, kind, move, retest, change, balance)
    """
}

// Finds that bar 2 of `with_history` weighs 1990 mg, and not 1999.
fn retest_by_hand() -> List<(Str, Sql)> {
  [
    ("turn", take_turn),
    ("retest", retest_of_bar_2("6, 1999, 5999, 5999")),
    (
      "end",
      """
        update holding set until = (select clock from vault), ended_by_retest = 2
        where bar_id = 2 and until is null
        """,
    ),
    ("begin", retested_holding(1, 1_990)),
    ("entry", entries("(1, 'retest', null, 2, -9, 5990)")),
    ("revise", "update move_bar set gross_mg = 1990, pure_mg = 1990 where move_id = 4"),
  ]
}

test "a retest changes its bar's figures as it says, and moves nothing" {
  with_history(_ => expect_only_as_written(retest_by_hand(), [
    ("retest_changes_one_holding", "begin", left_out),
    ("retest_changes_one_holding", "begin", retested_holding(2, 1_990)),
    ("retest_changes_one_holding", "begin", retested_holding(1, 1_991)),
    ("retest_changes_one_holding", "retest", retest_of_bar_2("6, 1998, 5999, 5999")),
  ]))
}

test "a retest records the true totals, and revises its bar's pending move" {
  with_history(_ => expect_only_as_written(retest_by_hand(), [
    ("retest_adds_up", "retest", retest_of_bar_2("6, 1999, 6000, 5999")),
    ("retest_adds_up", "retest", retest_of_bar_2("6, 1999, 5999, 6000")),
    ("reserved_bars_are_as_held", "revise", left_out),
  ]))
}

test "a report from before its bar's figures changed doesn't complete a move" {
  renewed_id = each(3, 4)
  with_history(vault => {
    expect_saved([take_turn, reports(4, transfer_seals)])
    for gross_mg in [1_990, 1_999] { expect vault.retest(2, gross_mg, 1_000_000).status() == 201 }
    expect_only_as_written(transfer_by_hand(), [
      ("reports_follow_the_figures", "reports", left_out),
      ("reports_follow_the_figures", "reports", report_by(renewed_id, 4, transfer_seals)),
    ])
  })
}

test "a retest can't pass for one that came before a report" {
  with_history(_ => {
    first: List<(Str, Sql)> = [("first", left_out)]
    expect_only_as_written(first + retest_by_hand(), [
      (
        "retest_names_the_last_report",
        "first",
        "alter table retest alter last_report_id set default 3",
      ),
    ])
  })
}

// `values` are the move's kind, owner, compartment, amount and tolerance.
fn request_of_move_9(values: Sql) -> Sql {
  """
    insert into move (id, kind, owner_id, compartment_id, requested_mg, tolerance_mg, requested_by, requested_at)
    values (9, {values}, 2, (select clock from vault))
    """
}

// `values` are a bar, its compartment, gross weight, fineness and pure content.
fn line_of_move_9(values: Sql) -> Sql { "insert into move_bar values (9, 'pending', {values})" }

test "a withdrawal can only offer bars that are in the vault, as the books have them" {
  with_history(vault => {
    parts: List<(Str, Sql)> = [
      ("turn", take_turn),
      ("move", request_of_move_9("'withdrawal', 1, null, 2500, 2000")),
      ("line", line_of_move_9("3, 1, 4000, 1000000, 4000")),
    ]
    expect_breaks("disputed_bar_is_not_offered", as_written(parts))
    expect vault.resolve(2).status() == 200

    expect_only_as_written(parts, [
      ("reserved_bars_are_as_held", "line", line_of_move_9("3, 1, 2500, 1000000, 2500")),
      ("reserved_bars_are_as_held", "line", line_of_move_9("3, 1, 4000, 625000, 2500")),
      ("reserved_bars_are_as_held", "line", line_of_move_9("3, 2, 4000, 1000000, 4000")),
      ("reserved_bars_are_as_held", "line", line_of_move_9("1, 1, 1000, 1000000, 1000")),
      ("reserved_bars_are_as_held", "line", line_of_move_9("1, null, 1000, 1000000, 1000")),
      ("reserved_once", "line", line_of_move_9("2, 1, 1999, 1000000, 1999")),
      ("withdrawal_within_tolerance", "line", left_out),
      ("reserved_bars_are_as_held", "move", request_of_move_9("'deposit', 1, 2, null, null")),
      ("reserved_bars_are_as_held", "move", request_of_move_9("'reseal', null, 2, null, null")),
      ("reserved_bars_are_as_held", "move", request_of_move_9("'transfer', null, 1, null, null")),
    ])
  })
}

test "a bar with no gold isn't offered, or left on offer by the retest that finds that" {
  with_history(vault => {
    vault.cancel(4)
    expect vault.resolve(2).status() == 200
    expect vault.request_withdrawal(5_999, 1_999).int_at("bars.size") == 2
    finds_no_gold: Sql = """
      do $$ begin
        insert into retest (id, bar_id, owner_id, compartment_id, assayer_id, tested_at,
          gross_before_mg, fineness_before_ppm, pure_before_mg,
          gross_after_mg, fineness_after_ppm, pure_after_mg, compartment_before_mg, vault_before_mg)
        select 9, 2, 1, 1, 6, clock, 1999, 1000000, 1999, 1999, 0, 0, 5999, 5999 from vault;
        update holding set until = (select clock from vault), ended_by_retest = 9
        where bar_id = 2 and until is null;
        insert into holding
          (bar_id, owner_id, compartment_id, gross_mg, fineness_ppm, pure_mg, since, begun_by_retest)
        select 2, 1, 1, 1999, 0, 0, clock, 9 from vault;
        insert into entry (owner_id, at, kind, retest_id, change_mg, balance_mg)
        select 1, clock, 'retest', 9, -1999, 4000 from vault;
        update move_bar set fineness_ppm = 0, pure_mg = 0 where move_id = 5 and bar_id = 2;
      end $$
      """
    expect_breaks("offered_bars_hold_gold", [take_turn, finds_no_gold])

    expect vault.retest(2, 1_999, 0).status() == 201
    parts: List<(Str, Sql)> = [
      ("turn", take_turn),
      ("move", request_of_move_9("'withdrawal', 1, null, 4000, 0")),
      ("line", line_of_move_9("3, 1, 4000, 1000000, 4000")),
      ("then", left_out),
    ]
    expect_only_as_written(parts, [
      ("offered_bars_hold_gold", "then", line_of_move_9("2, 1, 1999, 0, 0")),
    ])
  })
}

test "a pending move can't gain a bar, or new figures without a retest" {
  with_history(_ => expect_each_breaks([
    (
      "bars_come_in_the_same_transaction",
      "insert into move_bar values (3, 'pending', 1, null, 5, 0, 0)",
    ),
    (
      "reserved_bars_are_as_held",
      "update move_bar set gross_mg = 5, pure_mg = 5 where move_id = 4",
    ),
  ]))
}

// To the database, that's the same as a transaction that has been open since before the request.
test "a pending move can't gain a bar while the clock is set back" {
  with_history(_ => {
    move_clock(-hour)
    expect_breaks("bars_come_in_the_same_transaction", [
      "insert into move_bar values (4, 'pending', 3, 1, 4000, 1000000, 4000)",
    ])
  })
}

test "a transaction can't give a move a bar by writing to the move first" {
  with_history(_ => {
    line: Sql =
      "insert into move_bar select id, status, 3, 1, 4000, 1000000, 4000 from move where id = 4"
    expect_breaks("bars_come_in_the_same_transaction", [take_turn, completion(4), line])
    expect_breaks("move_ends_now", [
      take_turn,
      "update move set status = status where id = 4",
      line,
    ])
  })
}

test "whatever its kind or status, a move keeps the bars that it was requested with" {
  with_history(vault => {
    // Move 5 brings in bars 5 and 6, and then 6 is a pending withdrawal, 7 a reseal and 8 canceled.
    vault.deposit(3, [16_000, 32_000])
    expect vault.request_withdrawal(16_000, 15_999).int_at("id") == 6
    for _ in 7..=8 { _ = vault.request_reseal(1) }
    vault.cancel(8)
    shown = List.filled_by(8, i => vault.auditor.get("/moves/{i + 1}").body)

    move_clock(each(hour, -hour))
    lines: List<Sql> = ["6, 3, 32000, 1000000, 32000", "6, 3, 1, 1000000, 1", "1, null, 5, 0, 0"]
    for id in 1..=8 {
      for line in lines {
        _ = database_error([
          "insert into move_bar select id, status, {line} from move where id = {id}",
        ])
        expect vault.auditor.get("/moves/{id}").body == shown[id - 1]
      }
    }
  })
}

test "a change can't be dated yesterday, though the vault's clock has stood still since" {
  with_history(_ => {
    move_clock(day)
    expect_only_as_written(retest_by_hand(), [("retest_is_made_now", "turn", left_out)])

    for (rule, statement) in dated_changes("(select clock from vault)") {
      move_clock(day)
      expect_only_as_written([("turn", take_turn), ("it", statement)], [(rule, "turn", left_out)])
    }
  })
}

test "a change has the date on the vault's clock, which can't be set ahead" {
  with_history(_ => {
    dates: List<Sql> = ["now() - interval '1 day'", "now() + interval '1 day'"]
    for date in dates {
      for (rule, statement) in dated_changes(date) { expect_breaks(rule, [take_turn, statement]) }
    }

    expect_breaks("clock_never_runs_ahead", ["update vault set clock = now() + interval '1 day'"])
    expect_breaks("dispute_starts_open", [
      take_turn,
      "insert into dispute select 9, 2, 'Odd', 3, clock, 'Fine', 7, '2020-01-01' from vault",
    ])
  })
}

// Changes to `with_history` that are right in every way but their date, with the rule about that.
fn dated_changes(date: Sql) -> List<(Str, Sql)> {
  [
    ("compartment_is_added_now", "insert into compartment (name, added_at) values ('D', {date})"),
    ("depositor_is_added_now", "insert into depositor (name, added_at) values ('D', {date})"),
    (
      "move_is_requested_now",
      """
        insert into move (kind, compartment_id, requested_by, requested_at)
        values ('reseal', 1, 2, {date})
        """,
    ),
    (
      "report_is_made_now",
      "insert into confirmation values (99, 3, 3, {date}, '[]', 2, 'seals_disagree')",
    ),
    ("token_is_issued_now", "with issue as ({token_issue(6, date)}) {new_token(6)}"),
    ("move_ends_now", "update move set status = 'canceled', ended_at = {date} where id = 3"),
    ("dispute_is_raised_now", "insert into dispute values (9, 2, 'Odd', 3, {date})"),
    (
      "dispute_is_resolved_now",
      "update dispute set resolution = 'Fine', resolved_by = 7, resolved_at = {date} where id = 2",
    ),
  ]
}

fn reseal_by(account_id: Int) -> Sql {
  """
    insert into move (kind, compartment_id, requested_by, requested_at)
    select 'reseal', 1, {account_id}, clock from vault
    """
}

fn resolution_by(account_id: Int) -> Sql {
  """
    update dispute set resolution = 'Fine', resolved_by = {account_id},
      resolved_at = (select clock from vault) where id = 2
    """
}

test "only an officer requests a move, an assayer retests and an auditor resolves" {
  with_history(_ => {
    parts = retest_by_hand() + [("request", reseal_by(2)), ("resolve", resolution_by(7))]
    var cases = List<(Str, Str, Sql)>()
    for id in 1..=7 {
      if id != 2 {
        cases.push(("only_officers_request", "request", reseal_by(id)))
      }

      if id != 7 {
        cases.push(("only_auditors_resolve", "resolve", resolution_by(id)))
      }

      if id != 6 {
        cases.push(
          ("only_assayers_retest", "retest", retest_of_bar_2("{id}::bigint, 1999, 5999, 5999"))
        )
      }
    }

    expect_only_as_written(parts, cases)
  })
}

test "a transfer or a retest can't change a bar's owner" {
  with_history(vault => {
    expect vault.add_depositor("North").int_at("id") == north
    if each(true, false) {
      expect_only_as_written(transfer_by_hand(), [
        ("owners_are_as_the_move_says", "arrive", arrivals("(2, 2, 1999, 1000000, 4)", north)),
      ])
    } else {
      expect_only_as_written(retest_by_hand(), [
        ("retest_keeps_the_owner", "begin", retested_holding(1, 1_990, north)),
        ("retest_keeps_the_owner", "retest", retest_of_bar_2("6, 1999, 5999, 5999", north)),
      ])
    }
  })
}

const n1_in_place: Sql = "(1, 1, 12000000, 999000, 4)"

// Completes move 4, which hands N1 from North to South.
fn handover_by_hand() -> List<(Str, Sql)> {
  [
    ("turn", take_turn),
    ("reports", reports(4, "[]")),
    ("move", completion(4)),
    ("leave", departure([n1], 4)),
    ("arrive", arrivals(n1_in_place, south)),
    ("paid", entries("(2, 'handover', 4, null, -11988000, 12450000)")),
    ("got", entries("(3, 'handover', 4, null, 11988000, 24386760)")),
    ("then", left_out),
  ]
}

test "a completed handover gives its bars to the new owner, and changes nothing else" {
  with_depositors(vault => {
    expect vault.request_handover_of(north, south, [n1]).int_at("id") == 4
    expect_only_as_written(handover_by_hand(), [
      ("owners_are_as_the_move_says", "arrive", arrivals(n1_in_place, north)),
      ("owners_are_as_the_move_says", "arrive", arrivals(n1_in_place, house)),
      ("bars_arrive_with_their_move", "arrive", left_out),
      ("bars_arrive_with_their_move", "arrive", arrivals("(1, 2, 12000000, 999000, 4)", south)),
      ("move_seals_what_it_opens", "then", seals("('X1', 1, 4)")),
      ("custodians_agreed", "reports", left_out),
      ("seals_are_as_reported", "reports", reports(4, transfer_seals)),
      (
        "holding_keeps_its_owner",
        "leave",
        """
          update holding set until = (select clock from vault), ended_by_move = 4, owner_id = 3
          where bar_id = 1 and until is null
          """,
      ),
      (
        "move_keeps_its_owners",
        "move",
        """
          update move set status = 'completed', ended_at = (select clock from vault),
            first_custodian_id = 3, second_custodian_id = 4, new_owner_id = 1 where id = 4
          """,
      ),
    ])
  })
}

test "a handover is entered for both of its owners, and each balance follows from the last" {
  with_depositors(vault => {
    _ = vault.request_handover_of(north, south, [n1])
    got: Sql = "(3, 'handover', 4, null, 11988000, 24386760)"
    expect_only_as_written(handover_by_hand(), [
      ("move_has_its_entries", "paid", left_out),
      ("move_has_its_entries", "got", left_out),
      ("entry_move_id_owner_id_key", "then", entries(got)),
      ("entry_is_as_it_happened", "got", entries("(1, 'handover', 4, null, 11988000, 22933000)")),
      ("entry_is_as_it_happened", "got", entries("(3, 'handover', 4, null, -11988000, 410760)")),
      ("entry_is_as_it_happened", "got", entries("(3, 'deposit', 4, null, 11988000, 24386760)")),
      ("entry_is_as_it_happened", "got", entries(got, "clock + interval '1 day'")),
      ("entry_is_as_it_happened", "then", entries("(1, 'deposit', 2, null, 12398760, 23343760)")),
      ("entry_follows_the_last", "got", entries("(3, 'handover', 4, null, 11988000, 24386761)")),
    ])
  })
}

test "a retest is entered as it happened" {
  with_history(_ => expect_only_as_written(retest_by_hand(), [
    ("retest_has_its_entry", "entry", left_out),
    ("entry_has_one_cause", "entry", entries("(1, 'retest', 4, 2, -9, 5990)")),
    ("entry_is_as_it_happened", "entry", entries("(1, 'retest', null, 2, -8, 5991)")),
    ("entry_follows_the_last", "entry", entries("(1, 'retest', null, 2, -9, 5999)")),
  ]))
}

// `values` are its owner, new owner, amount and tolerance.
fn handover_9(values: Sql) -> Sql {
  """
    insert into move
      (id, kind, owner_id, new_owner_id, requested_mg, tolerance_mg, requested_by, requested_at)
    values (9, 'handover', {values}, 2, (select clock from vault))
    """
}

test "a pending handover or withdrawal has only its owner's undisputed bars, within tolerance" {
  with_depositors(vault => {
    parts: List<(Str, Sql)> = [
      ("turn", take_turn),
      ("move", handover_9("2, 3, 12000000, 12000")),
      ("line", line_of_move_9("1, 1, 12000000, 999000, 11988000")),
    ]
    _ = vault.dispute(n1)
    expect_breaks("disputed_bar_is_not_handed_over", as_written(parts))
    expect vault.resolve(1).status() == 200

    expect_only_as_written(parts, [
      ("reserved_bars_are_as_held", "move", handover_9("1, 3, null, null")),
      (
        "reserved_bars_are_as_held",
        "move",
        request_of_move_9("'withdrawal', 3, null, 11988000, 0"),
      ),
      ("move_has_an_owner", "move", request_of_move_9("'withdrawal', null, null, 11988000, 0")),
      ("handover_within_tolerance", "move", handover_9("2, 3, 12000000, 11999")),
      ("withdrawal_has_a_demand", "move", handover_9("2, 3, 12000000, null")),
      ("handover_has_two_owners", "move", handover_9("2, 2, null, null")),
      ("handover_has_two_owners", "move", handover_9("2, null, null, null")),
    ])
  })
}

// `values` are its bar, old serial number, new one, author and last move.
fn correction(values: Sql, date: Sql = "clock", id: Int = 5) -> Sql {
  """
    insert into correction
    select {id}, bar, 'RAND', old, 'RAND', new, 'Typed wrongly', author, {date}, move
    from vault, (values ({values})) given (bar, old, new, author, move)
    """
}

fn new_stamp(bar_id: Int, serial: Str, correction_id: Int = 5) -> Sql {
  "update bar set serial = {serial}, correction_id = {correction_id} where id = {bar_id}"
}

// Corrects bar 3 of `with_history` to X.
fn correction_by_hand() -> List<(Str, Sql)> {
  [
    ("turn", take_turn),
    ("record", correction("3, 'C1-2-4000', 'X', 2, 4")),
    ("bar", new_stamp(3, "X")),
  ]
}

test "a bar's stamp changes just as an officer's correction says, and never to another bar's" {
  with_history(_ => expect_only_as_written(correction_by_hand(), [
    ("correction_takes_effect", "bar", left_out),
    ("bar_changes_only_by_correction", "bar", new_stamp(3, "Y")),
    (
      "bar_changes_only_by_correction",
      "bar",
      "update bar set refiner = 'PAMP', serial = 'X', correction_id = 5 where id = 3",
    ),
    ("bar_changes_only_by_correction", "record", correction("3, 'OTHER', 'X', 2, 4")),
    ("bar_serial_refiner_key", "bar", new_stamp(3, "S4")),
    ("correction_has_a_new_stamp", "record", correction("3, 'X', 'X', 2, 4")),
    ("only_officers_correct", "record", correction("3, 'C1-2-4000', 'X', 3, 4")),
    ("correction_is_made_now", "record", correction("3, 'C1-2-4000', 'X', 2, 3")),
    (
      "correction_is_made_now",
      "record",
      correction("3, 'C1-2-4000', 'X', 2, 4", "clock - interval '1 day'"),
    ),
  ]))
}

test "a bar that has left, is reserved or hasn't arrived can't be corrected" {
  with_history(_ => {
    for (id, serial) in [(1, "C1-0-1000"), (2, "C1-1-2000"), (4, "S4")] {
      record = correction("{id}::bigint, {serial}::text, 'X', 2, 4")
      expect_breaks("corrected_bar_is_held_and_free", [take_turn, record, new_stamp(id, "X")])
    }
  })
}

test "no bar gets a stamp that was once on a disputed bar, or on another depositor's" {
  with_depositors(vault => {
    for id in [n2, s1] { expect vault.correct(id, "RAND", "X{id}").status() == 201 }
    expect vault.dispute(n2).status() == 201
    for serial in ["N2", "S1"] {
      expect_breaks("stamp_misleads_nobody", [
        take_turn,
        correction("1, 'N1', {serial}::text, 2, 3"),
        new_stamp(n1, serial),
      ])
    }
  })
}

test "a bar only loses its stamp to a correction, and only if it never arrives" {
  with_history(vault => {
    for (id, serial) in [(1, "C1-0-1000"), (2, "C1-1-2000"), (4, "S4")] {
      expect_breaks("displaced_bar_never_arrives", as_written(displacement(id, serial)))
    }

    vault.cancel(3)
    expect_only_as_written(displacement(4, "S4"), [
      ("bar_serial_refiner_key", "displace", left_out),
      (
        "bar_changes_only_by_correction",
        "displace",
        "update bar set displaced_by = 5, serial = 'Y' where id = 4",
      ),
    ])

    expect_breaks("displaced_bar_never_arrives", [
      take_turn,
      request_of_move_9("'deposit', 1, 2, null, null"),
      line_of_move_9("4, null, 8000, 1000000, 8000"),
    ])
  })
}

// Corrects bar 3 of `with_history` to the serial number that another bar has.
fn displacement(bar_id: Int, serial: Str) -> List<(Str, Sql)> {
  [
    ("turn", take_turn),
    ("record", correction("3, 'C1-2-4000', {serial}::text, 2, 4")),
    ("displace", "update bar set displaced_by = 5 where id = {bar_id}"),
    ("bar", new_stamp(3, serial)),
  ]
}

test "a correction stays as it was made, and no later one goes before it" {
  with_history(_ => {
    expect_saved(as_written(correction_by_hand()))
    expect_each_breaks([
      ("correction_is_final", "update correction set reason = 'Other'"),
      ("correction_is_final", "update correction set old_serial = 'OTHER'"),
      (
        "correction_is_kept",
        "with gone as (delete from correction returning *) insert into correction select * from gone",
      ),
      ("bar_changes_only_by_correction", "update bar set correction_id = null where id = 3"),
    ])
    expect_breaks("bar_changes_only_by_correction", [
      take_turn,
      correction("3, 'X', 'Y', 2, 4", id: 4),
      new_stamp(3, "Y", 4),
    ])
  })
}

const table_files = embed "database/tables/"

// The lines of a table's file that begin with `prefix`, without that.
fn lines_about(table: Str, prefix: Str) -> List<Text> {
  (_, bytes) = table_files.first_where(((name, _)) => name == "{table}.stet")
    else panic("{table} needs a file in database/tables/")
  bytes.utf8_lossy().lines().filter_map(line => Text(try line.strip_prefix(prefix)))
}

test "each table's file lists its present columns and constraints" {
  with_server(() => {
    for table in tables {
      name = Text(table)
      columns = first_column("""
        select concat_ws(' ', attname,
          replace(format_type(atttypid, null), 'timestamp with time zone', 'timestamptz'),
          case when attnotnull then 'not null' end,
          (select 'references ' || confrelid::regclass from pg_constraint
            where conrelid = attrelid and contype = 'f' and attnum = any(conkey)))
        from pg_attribute where attrelid = {name}::text::regclass and attnum > 0 and not attisdropped
        order by attnum
        """)
      constraints = first_column("""
        select conname::text from pg_constraint where conrelid = {name}::text::regclass and contype = 'c'
        union all
        select indexrelid::regclass::text from pg_index
        where indrelid = {name}::text::regclass and indisunique and not indisprimary
        """)
      listed =
        lines_about(name, "//   ").map(line => line.cut_text("--").0.words().list().join(" "))
      expect listed == columns + constraints.sorted()
    }
  })
}

test "the tables' files have every rule that's in force, and no other" {
  with_server(() => {
    // Each rule has a function. db_rules puts st_rule_ before its name.
    in_force = first_column("""
      select regexp_replace(proname, '^st_rule_', '') from pg_proc
      where pronamespace = 'public'::regnamespace
        and (proname ~ '^st_rule_' or (proname !~ '^st_' and prorettype = 'trigger'::regtype))
      """)
    listed = tables.flat_map(table => lines_about(Text(table), "const "))
    expect listed.map(line => Text(line.cut(' ').0)).sorted() == in_force.sorted()
  })
}
