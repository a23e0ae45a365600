// Starts the server on databases that earlier versions wrote.
import keys
import random
import sql
import server/db
import server/scenarios { TestClient, anonymous, becomes_true }
import server/test_db
import ./database
import ./helpers { column, house, issue_token, report, with_token }
import ./main

with scenarios, Keys, keys.KeyChecks = helpers.test_keys()

// Starts the server on a database that has had only these steps. Running the rest takes longer, by
// the simulated clock, than a scene would wait by itself.
fn with_upgrade(steps: [db.Step], inserts: [Sql], scene: fn()) {
  test_db.run(main.main, steps, autostart: false, inserts: inserts, () => {
    scenarios.start([])
    expect becomes_true(1m, () => anonymous().get("/healthz").end is :status(200))
    scene()
  })
}

fn old_client(name: Str) -> TestClient { with_token(name, "the-old-token-of-{name}") }

// ## From before tokens and outcomes were recorded

// Move 1 is a pending reseal, which cy has reported as X1. Di has disagreed three times, the last
// with X4.
fn with_database_before_token_records(scene: fn()) {
  rows: Sql = """
    do $$ begin
      update vault set clock = greatest(clock, now());
      insert into account (name, role, token_hash)
      select name, role, sha256(convert_to('the-old-token-of-' || name, 'utf8'))
      from (values ('olga', 'officer'), ('cy', 'custodian'), ('di', 'custodian'),
        ('ed', 'custodian'), ('audrey', 'auditor')) staff (name, role);
      insert into compartment (name, added_at) select 'A', clock from vault;
      insert into move (kind, compartment_id, requested_by, requested_at)
      select 'reseal', 1, 2, clock from vault;
      insert into confirmation (move_id, custodian_id, confirmed_at, seals)
      select 1, custodian, clock,
        jsonb_build_array(jsonb_build_object('compartment_id', 1, 'new_seal', seal))
      from vault, (values (3, 'X1'), (4, 'X2'), (4, 'X3'), (4, 'X4')) sent (custodian, seal);
    end $$
    """
  with_upgrade(database.before_token_records, [rows], scene)
}

test "an older database's tokens work, and its reports count until a token is replaced" {
  (replaced_id, expected) = each((4, "completed"), (3, "seals_disagree"))
  with_database_before_token_records(() => {
    _ = issue_token("replaced", replaced_id)
    expect report(old_client("ed"), 1, [(1, none, "X1")]).text_at("outcome") == expected
  })
}

test "an older database's tokens aren't listed, and its reports show no outcome or token" {
  with_database_before_token_records(() => {
    auditor = old_client("audrey")
    expect auditor.get("/accounts/3/tokens").json_at("items") == "[]"
    before = auditor.get("/moves/1/confirmations")
    expect before.int_at("items.size") == 4 and not before.body.contains("outcome")

    _ = report(old_client("ed"), 1, [(1, none, "X1")])
    after = auditor.get("/moves/1/confirmations")
    expect after.text_at("items.4.outcome") == "completed"
    expect not after.body.contains("token_issued_at")
  })
}

test "an older database's reports use up no tries" {
  with_database_before_token_records(() => {
    statuses = List.filled_by(4, i => report(old_client("di"), 1, [(1, none, "G{i}")]).status())
    expect statuses == [200, 200, 200, 409]
  })
}

// ## From before there were depositors

// These write what that version did, in its one compartment. The clock stands still throughout,
// as it does once it has been set back.
const set_up: Sql = """
  do $$ begin
    alter table vault disable trigger user;
    update vault set clock = now() + interval '1 minute';
    alter table vault enable trigger user;
    insert into account (name, role)
    values ('olga', 'officer'), ('cy', 'custodian'), ('di', 'custodian'), ('asa', 'assayer'),
      ('audrey', 'auditor');
    insert into token_issue (account_id, issued_at) select id, clock from account, vault where id > 1;
    update account set token_hash = sha256(convert_to('the-old-token-of-' || name, 'utf8')),
      token_id = (select id from token_issue where account_id = account.id) where id > 1;
    insert into compartment (name, added_at) select 'A', clock from vault;

    create function old_deposit(gross bigint, fineness bigint) returns void language sql as $f$
      insert into bar (refiner, serial) select 'RAND', 'B' || count(*) from bar;
      insert into move (kind, compartment_id, requested_by, requested_at)
      select 'deposit', 1, 2, clock from vault;
      insert into move_bar select max(id), 'pending', (select max(id) from bar), null,
        gross, fineness, gross * fineness / 1000000 from move
    $f$;

    create function old_withdrawal(bar bigint) returns void language sql as $f$
      insert into move (kind, recipient, requested_mg, tolerance_mg, requested_by, requested_at)
      select 'withdrawal', 'A bank', pure_mg, 0, 2, clock from holding, vault
      where bar_id = bar and until is null;
      insert into move_bar
      select (select max(id) from move), 'pending', bar, 1, gross_mg, fineness_ppm, pure_mg
      from holding where bar_id = bar and until is null
    $f$;

    create function old_report(made bigint, custodian bigint, told text) returns void language sql as $f$
      insert into confirmation (move_id, custodian_id, confirmed_at, token_id, outcome, seals)
      select made, id, clock, token_id, told, jsonb_strip_nulls(jsonb_build_array(jsonb_build_object(
        'compartment_id', 1, 'new_seal', 'M' || made,
        'old_seal', (select number from seal order by id desc limit 1))))
      from account, vault where id = custodian
    $f$;

    create function old_completion(made bigint) returns void language sql as $f$
      select old_report(made, 3, 'awaiting_second_custodian'), old_report(made, 4, 'completed');
      update move set status = 'completed', ended_at = (select clock from vault),
        first_custodian_id = 3, second_custodian_id = 4 where id = made;
      update holding set until = (select clock from vault), ended_by_move = made
      where until is null and bar_id in (select bar_id from move_bar where move_id = made);
      insert into holding (bar_id, compartment_id, gross_mg, fineness_ppm, pure_mg, since, begun_by_move)
      select bar_id, 1, gross_mg, fineness_ppm, pure_mg, clock, made from move_bar, vault
      where move_id = made and from_compartment_id is null;
      insert into seal (number, compartment_id, move_id, applied_at)
      select 'M' || made, 1, made, clock from vault
    $f$;

    create function old_retest(bar bigint, fineness bigint) returns void language sql as $f$
      insert into retest (bar_id, compartment_id, assayer_id, tested_at,
        gross_before_mg, fineness_before_ppm, pure_before_mg,
        gross_after_mg, fineness_after_ppm, pure_after_mg, compartment_before_mg, vault_before_mg)
      select bar, 1, 5, clock, gross_mg, fineness_ppm, pure_mg,
        gross_mg, fineness, gross_mg * fineness / 1000000, total, total
      from holding, vault, (select sum(pure_mg) as total from holding where until is null) held
      where bar_id = bar and until is null;
      update holding set until = (select clock from vault), ended_by_retest = (select max(id) from retest)
      where bar_id = bar and until is null;
      insert into holding (bar_id, compartment_id, gross_mg, fineness_ppm, pure_mg, since, begun_by_retest)
      select bar, 1, gross_after_mg, fineness, pure_after_mg, tested_at, id from retest
      order by id desc limit 1
    $f$;
  end $$
  """

fn with_database_before_depositors(changes: [Sql], scene: fn()) {
  with_upgrade(database.before_depositors, [set_up] + changes, scene)
}

test "an older database's gold is House's, and its pending withdrawal carries on" {
  changes: List<Sql> = [
    "select old_deposit(12000000, 999000)",
    "select old_completion(1)",
    "select old_retest(1, 998000)",
    "select old_withdrawal(1)",
    "select old_report(2, 3, 'awaiting_second_custodian')",
    "insert into move (kind, compartment_id, requested_by, requested_at) select 'reseal', 1, 2, clock from vault",
  ]
  with_database_before_depositors(changes, () => {
    auditor = old_client("audrey")
    for id in 1..=2 {
      expect auditor.get("/moves/{id}").int_at("owner_id") == house
    }

    expect not auditor.get("/moves/3").contains("owner_id")
    expect column(auditor.get("/retests"), "owner_id") == [house]
    expect column(auditor.get("/bars/1/history"), "owner_id") == [house, house]
    expect report(old_client("di"), 2, [(1, "M1", "M2")]).text_at("outcome") == "completed"
    expect helpers.statement(auditor, house, "2020-01-01", "2027-03-01")
      == (
        0,
        ["deposit 1 11988000 11988000", "retest 1 -12000 11976000", "withdrawal 2 -11976000 0"],
        0,
      )
  })
}

test "an older database's report counts until its bar's figures change, before the upgrade or after" {
  (before_ppm, after_ppm, outcome) = each(
    (999_000, 999_000, "completed"),
    (999_001, 999_001, "awaiting_second_custodian"),
    (999_000, 999_001, "awaiting_second_custodian"),
  )
  changes: List<Sql> = [
    "select old_deposit(1000, 999000)",
    "select old_completion(1)",
    "select old_withdrawal(1)",
    "select old_report(2, 3, 'awaiting_second_custodian')",
    """
      do $$ begin
        alter table vault disable trigger user;
        update vault set clock = clock + interval '1 second';
        alter table vault enable trigger user;
      end $$
      """,
    """
      with revised as (update move_bar set fineness_ppm = {before_ppm} where move_id = 2)
      select old_retest(1, {before_ppm})
      """,
  ]
  with_database_before_depositors(changes, () => {
    figures = "\{\"gross_mg\":1000,\"fineness_ppm\":{after_ppm}}"
    expect old_client("asa").post("/bars/1/retests", figures).status() == 201
    expect report(old_client("di"), 2, [(1, "M1", "M2")]).text_at("outcome") == outcome
    expect old_client("audrey").get("/moves/2/confirmations").int_at("items.size") == 2
  })
}

test "an older database's account with a blank name still works" {
  with_database_before_depositors(
    ["insert into account (name, role) values (' ', 'auditor')"],
    () => {
      expect issue_token("blank", 7).get("/accounts").text_at("items.6.name") == " "
    },
  )
}

test "an older database's bar can be corrected, and its deposit keeps the old stamp" {
  with_database_before_depositors(
    ["select old_deposit(12000000, 999000)", "select old_completion(1)"],
    () => {
      officer = old_client("olga")
      body = `{"refiner":"RAND","serial":"1001","reason":"Typed wrongly"}`
      expect officer.post("/bars/1/corrections", body).status() == 201
      expect officer.get("/bars/1").text_at("serial") == "1001"
      expect officer.get("/moves/1").text_at("bars.0.serial") == "B0"
    },
  )
}

test "an older database's withdrawal of a bar with no gold stays pending, until that bar is retested" {
  changes: List<Sql> = [
    "select old_deposit(12000000, 1000000)",
    "select old_completion(1)",
    "select old_deposit(1000000, 0)",
    "select old_completion(2)",
    """
      do $$ begin
        perform old_withdrawal(1);
        insert into move_bar values (3, 'pending', 2, 1, 1000000, 0, 0);
      end $$
      """,
  ]
  with_database_before_depositors(changes, () => {
    assayer = old_client("asa")
    expect assayer.post("/bars/1/retests", `{"gross_mg":12000000,"fineness_ppm":1000000}`).status()
      == 201
    expect assayer.get("/moves/3").text_at("status") == "pending"
    expect assayer.post("/bars/2/retests", `{"gross_mg":1000000,"fineness_ppm":0}`).status() == 201
    expect assayer.get("/moves/3").text_at("cancel_reason") == "bar_has_no_gold"
  })
}

test "an older database's changes are entered in their order, though they all have one time" {
  var rng = random.new(each(1, 2, 3))
  var changes = List<Sql>(), expected = List<Text>(), held = Map<Int, Int>()
  var bar_count = 0, move_count = 0
  for _ in 0..40 {
    before_mg = held.values().sum()
    kind = if held.is_empty() {
      "deposit"
    } else {
      ["deposit", "withdrawal", "retest", "retest"][rng.below(4)]
    }

    bar_id = if kind == "deposit" { bar_count + 1 } else { held.keys()[rng.below(held.size)] }

    // There are few figures, so that totals recur and some retests change nothing.
    pure_mg = 999 + rng.below(2)
    match kind {
      "deposit" => changes.push("select old_deposit(1000, {pure_mg * 1_000})")
      "withdrawal" => changes.push("select old_withdrawal({bar_id})")
      else => changes.push("select old_retest({bar_id}, {pure_mg * 1_000})")
    }

    if kind == "withdrawal" { _ = held.swap_remove(bar_id) } else { held[bar_id] = pure_mg }
    if kind == "deposit" { bar_count += 1 }
    if kind != "retest" {
      move_count += 1
      changes.push("select old_completion({move_count})")
    }

    after_mg = held.values().sum()
    expected.push("{kind} {after_mg - before_mg} {after_mg}")
  }

  with_database_before_depositors(changes, () => {
    entered =
      test_db.rows("select concat_ws(' ', kind, change_mg, balance_mg) from entry order by at, id")
    expect entered.filter_map(row => row[0]) == expected
  })
}
