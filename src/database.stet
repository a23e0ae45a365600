// The tables, and the rules that the database enforces whichever route or program writes to them.
import server/db
import server/db_rules
import server/idempotency_sql

part database/history
part database/retired
part database/tables/account
part database/tables/bar
part database/tables/compartment
part database/tables/correction
part database/tables/depositor
part database/tables/dispute
part database/tables/move
part database/tables/token_issue
part database/tables/vault

pub type Migrations {}

// At startup the server runs any of these that it hasn't run before. To change a table, add a step
// at the end, and never edit one that has run.
pub Migrations is db.Schema {
  steps = [
    // Another app has another id, so neither starts on the other's database. Only change it if you
    // copy this project to begin a new app.
    db.app_id("7bae363aa3282a78"),
    idempotency_sql.create_table,
    create_account,
    create_vault,
    close_accounts,
    create_compartment,
    create_move,
    ended_move_is_final,
    create_holding,
    create_dispute,
    add_withdrawals,
    create_retest,
    withdrawal_within_tolerance,
    disputed_bar_is_not_offered,
    db_rules.on_insert(
      "only_custodians_confirm",
      "confirmation",
      """
        exists (select 1 from account where id = new.custodian_id and role = 'custodian')
        """,
    ),
    custodians_agreed,
    db_rules.on_insert(
      "seal_follows_a_move",
      "seal",
      """
        exists (select 1 from move
          where id = new.move_id and status = 'completed' and ended_at = new.applied_at)
        """,
    ),
    bar_arrives_for_a_reason,
    db_rules.on_update(
      "holding_only_ends",
      "holding",
      """
        old.until is null
          and (new.bar_id, new.compartment_id, new.gross_mg, new.fineness_ppm, new.since)
            = (old.bar_id, old.compartment_id, old.gross_mg, old.fineness_ppm, old.since)
        """,
    ),
    bar_leaves_for_a_reason,
    db_rules.on_delete("holding_is_kept", "holding", "false"),
    db_rules.on_update("seal_is_final", "seal", "false"),
    db_rules.on_delete("seal_is_kept", "seal", "false"),
    vault_is_kept,
    account_is_kept,
    compartment_is_kept,
    bar_is_kept,
    move_is_kept,
    db_rules.on_delete("move_bar_is_kept", "move_bar", "false"),
    db_rules.on_delete("confirmation_is_kept", "confirmation", "false"),
    dispute_is_kept,
    db_rules.on_delete("retest_is_kept", "retest", "false"),
    compartment_is_final,
    bar_is_final,
    db_rules.on_update("confirmation_is_final", "confirmation", "false"),
    db_rules.on_update("retest_is_final", "retest", "false"),
    clock_never_runs_backward,
    account_keeps_its_role,
    request_is_final,
    db_rules.on_update(
      "move_bar_is_final",
      "move_bar",
      """
        old.move_status = 'pending'
          and (new.move_id, new.bar_id, new.from_compartment_id)
            is not distinct from (old.move_id, old.bar_id, old.from_compartment_id)
          and ((new.gross_mg, new.fineness_ppm) = (old.gross_mg, old.fineness_ppm)
            or (new.move_status = 'pending' and new.from_compartment_id is not null))
        """,
    ),
    dispute_only_resolves,
    index_holding_by_arrival,
    index_holding_by_departure,
    index_holding_after_retest,
    index_holding_before_retest,
    db_rules.on_insert("holding_starts_open", "holding", "new.until is null"),
    bars_arrive_with_their_move,
    bars_leave_with_their_move,
    db_rules.always(
      "retest_changes_one_holding",
      "retest",
      """
        array(select row(bar_id, compartment_id, gross_mg, fineness_ppm, pure_mg, until)
          from holding where ended_by_retest = retest.id)
        = array[row(
          bar_id, compartment_id, gross_before_mg, fineness_before_ppm, pure_before_mg, tested_at)]
        and array(select row(bar_id, compartment_id, gross_mg, fineness_ppm, pure_mg, since)
          from holding where begun_by_retest = retest.id)
        = array[row(
          bar_id, compartment_id, gross_after_mg, fineness_after_ppm, pure_after_mg, tested_at)]
        """,
    ),
    db_rules.on_update(
      "holding_keeps_its_start",
      "holding",
      """
        (new.id, new.begun_by_move, new.begun_by_retest)
          is not distinct from (old.id, old.begun_by_move, old.begun_by_retest)
        """,
    ),
    db_rules.drop("bar_arrives_for_a_reason"),
    db_rules.drop("bar_leaves_for_a_reason"),
    move_seals_what_it_opens,
    db_rules.on_insert(
      "new_seal_is_the_latest",
      "seal",
      "not exists (select 1 from seal where compartment_id = new.compartment_id and id > new.id)",
    ),
    seals_are_as_reported,
    custodians_accounts_are_open,
    move_starts_pending,

    // The report that completes a move is saved along with it.
    db_rules.on_insert(
      "report_is_of_a_pending_move",
      "confirmation",
      """
        exists (select 1 from move where id = new.move_id and (status = 'pending'
          or (ended_at = new.confirmed_at
            and new.custodian_id in (first_custodian_id, second_custodian_id))))
        """,
    ),
    clock_never_runs_ahead,
    compartment_is_added_now,
    move_is_requested_now,
    move_ends_now,
    db_rules.on_insert(
      "report_is_made_now",
      "confirmation",
      "new.confirmed_at = (select clock from vault where clock >= now())",
    ),
    db_rules.on_insert(
      "retest_is_made_now",
      "retest",
      "new.tested_at = (select clock from vault where clock >= now())",
    ),
    dispute_is_raised_now,
    dispute_is_resolved_now,
    dispute_starts_open,
    bars_come_with_the_request,
    first_reserved_bars_are_as_held,

    // The totals that a retest records are the sums of the holdings.
    db.step(
      "retest_adds_up",
      """
        create function retest_adds_up() returns trigger
        language plpgsql set search_path from current as $$
        begin
          if (
            select (sum(pure_mg), sum(pure_mg) filter (where compartment_id = new.compartment_id))
              is distinct from (new.vault_after_mg, new.compartment_after_mg)
            from holding where until is null)
          then
            raise check_violation using constraint = 'retest_adds_up';
          end if;
          return null;
        end $$;

        create constraint trigger retest_adds_up after insert on retest
          initially deferred for each row execute function retest_adds_up()
        """,
    ),

    // Only the transaction that adds a move can give it bars. A pending move's row is never
    // updated, so its xmin is that transaction, as long as it wasn't added inside a savepoint. It's
    // a plain trigger because a db_rule can't ask which transaction is running.
    db.step(
      "bars_come_in_the_same_transaction",
      """
        create function bars_come_in_the_same_transaction() returns trigger
        language plpgsql set search_path from current as $$
        begin
          if exists (
            select 1 from move where id = any(array(select distinct move_id from added))
              and not (status = 'pending' and xmin = pg_current_xact_id()::xid))
          then
            raise check_violation using constraint = 'bars_come_in_the_same_transaction';
          end if;
          return null;
        end $$;

        create trigger bars_come_in_the_same_transaction after insert on move_bar
          referencing new table as added
          for each statement execute function bars_come_in_the_same_transaction()
        """,
    ),
    db_rules.drop("bars_come_with_the_request"),
    only_officers_request,
    db_rules.on_insert(
      "only_assayers_retest",
      "retest",
      "exists (select 1 from account where id = new.assayer_id and role = 'assayer')",
    ),
    only_auditors_resolve,
    create_token_issue,
    add_report_token,
    token_issue_is_final,
    token_issue_is_kept,
    token_is_issued_now,
    account_starts_with_no_token,
    new_token_is_recorded,
    account_has_its_latest_token,
    db_rules.on_insert(
      "report_names_its_token",
      "confirmation",
      "new.token_id is not distinct from (select token_id from account where id = new.custodian_id)",
    ),
    custodians_hold_their_tokens,
    add_report_outcome,
    db_rules.on_insert("report_has_its_outcome", "confirmation", "new.outcome is not null"),
    warning_completes_nothing,

    // After three disagreements on a move, only a custodian's warnings are kept.
    db_rules.on_insert(
      "custodian_has_three_tries",
      "confirmation",
      """
        new.outcome is not distinct from 'wrong_old_seal' or 3 > (select count(*) from confirmation
          where move_id = new.move_id and custodian_id = new.custodian_id
            and outcome = 'seals_disagree' and id <> new.id)
        """,
    ),
    create_depositor,
    depositor_is_final,
    depositor_is_kept,
    depositor_is_added_now,
    add_holding_owner,
    add_retest_owner,
    add_move_owner,
    index_holding_by_owner,
    add_handovers,
    bars_arrive_with_their_move_2,
    move_seals_what_it_opens_2,
    seals_are_as_reported_2,
    db_rules.drop("bars_arrive_with_their_move"),
    db_rules.drop("move_seals_what_it_opens"),
    db_rules.drop("seals_are_as_reported"),
    handover_within_tolerance,
    disputed_bar_is_not_handed_over,

    // This adds that a pending withdrawal or handover lists only its owner's bars.
    db.step(
      "reserved_bars_are_the_owners",
      """
        create or replace function reserved_bars_are_as_held() returns trigger
        language plpgsql set search_path from current set enable_seqscan = off set jit = off as $$
        declare
          checked move;
        begin
          if tg_table_name = 'move' then
            select * into checked from move where id = new.id;
          else
            select * into checked from move where id = (
              select move_id from move_bar where bar_id = new.bar_id and move_status = 'pending');
          end if;

          if exists (
            select 1 from move_bar line left join lateral (
              select * from holding where bar_id = line.bar_id and until is null limit 1) held on true
            where line.move_id = checked.id and case checked.kind
              when 'reseal' then true
              when 'deposit' then held.id is not null or line.from_compartment_id is not null
              else (held.compartment_id, held.gross_mg, held.fineness_ppm)
                  is distinct from (line.from_compartment_id, line.gross_mg, line.fineness_ppm)
                or held.compartment_id = checked.compartment_id
                or held.owner_id <> checked.owner_id
            end)
          then
            raise check_violation using constraint = 'reserved_bars_are_as_held';
          end if;
          return null;
        end $$
        """,
    ),

    // A bar only gets an owner, or loses one, by a completed move in that depositor's name. The
    // rules above stop a move or a retest from gaining holdings later, so each is checked just
    // once.
    db_rules.on_update("holding_keeps_its_owner", "holding", "new.owner_id = old.owner_id"),
    move_keeps_its_owners,
    owners_are_as_the_move_says,
    db_rules.on_insert(
      "retest_keeps_the_owner",
      "retest",
      """
        new.owner_id = all (array(select owner_id from holding where ended_by_retest = new.id))
          and new.owner_id = all (array(select owner_id from holding where begun_by_retest = new.id))
        """,
    ),
    create_entry,
    move_has_its_entries,
    db_rules.on_insert(
      "retest_has_its_entry",
      "retest",
      "exists (select 1 from entry where retest_id = new.id)",
    ),
    fill_entries,
    db_rules.on_update("entry_is_final", "entry", "false"),
    db_rules.on_delete("entry_is_kept", "entry", "false"),
    db_rules.on_insert(
      "entry_is_as_it_happened",
      "entry",
      """
        exists (select 1 from move
          where id = new.move_id and status = 'completed' and kind = new.kind and ended_at = new.at
            and new.owner_id in (move.owner_id, move.new_owner_id)
            and new.change_mg = (select sum(pure_mg) from move_bar where move_id = move.id)
              * case when kind = 'deposit' or new.owner_id = move.new_owner_id then 1 else -1 end)
        or exists (select 1 from retest
          where id = new.retest_id and new.kind = 'retest' and tested_at = new.at
            and owner_id = new.owner_id and change_mg = new.change_mg)
        """,
    ),
    db_rules.on_insert(
      "entry_follows_the_last",
      "entry",
      """
        new.id = (select id from entry where owner_id = new.owner_id order by at desc, id desc limit 1)
          and new.balance_mg = new.change_mg + coalesce((select balance_mg from entry
            where owner_id = new.owner_id order by at desc, id desc offset 1 limit 1), 0)
        """,
    ),
    create_correction,
    correction_is_final,
    correction_is_kept,
    correction_is_made_now,
    only_officers_correct,
    bar_changes_only_by_correction,
    db_rules.drop("bar_is_final"),
    correction_fits_its_bar,
    offered_bars_hold_gold,
    index_correction_by_old_stamp,
    stamp_misleads_nobody,
    add_bar_displaced_by,
    bar_changes_only_by_correction_2,
    db_rules.drop("bar_changes_only_by_correction"),
    displaced_bar_never_arrives,
    add_retest_last_report,
    db_rules.on_insert(
      "retest_names_the_last_report",
      "retest",
      "new.last_report_id = (select max(id) from confirmation)",
    ),
    reports_follow_the_figures,
    analyze_bar_displaced_by,
  ]
}
