// The tables, and the rules that the database enforces whichever route or program writes to them.
// This file only puts their steps in order:
// - database/tables/ has a file for each table, with its present columns and the rules in force.
// - database/history.stet has the steps that built those tables.
// - database/retired.stet has the rules that have been dropped or replaced.
//
// Nothing that has been recorded is deleted, and only these things are edited: a move or a holding
// ends, a dispute is resolved, an account is closed or gets a token, the clock advances, a retest
// changes the figures in a pending move, and a correction changes a bar's stamp or displaces a bar.
//
// The routes never try to break a rule, so one that does has a bug, and is rolled back. It gets a
// 500 from a step of db_rules, and a 400 from a plain trigger or a check constraint. Most of the
// plain triggers are there because db_rules would make a note for each bar that any move writes.
import server/db
import server/db_rules
import server/idempotency_sql

part database/history
part database/retired
part database/tables/account
part database/tables/bar
part database/tables/compartment
part database/tables/confirmation
part database/tables/correction
part database/tables/depositor
part database/tables/dispute
part database/tables/entry
part database/tables/holding
part database/tables/move
part database/tables/move_bar
part database/tables/retest
part database/tables/seal
part database/tables/token_issue
part database/tables/vault

// upgrade.tests starts from the databases that this list and the next one leave.
pub const before_token_records: List<db.Step> = [
  // Another app has another id, so neither starts on the other's database. Only change it if you
  // copy this project to begin a new app.
  db.app_id("7bae363aa3282a78"),
  idempotency_sql.create_table,
  create_account,
  create_vault,
  close_accounts,
  create_compartment,
  create_move,
  ended_move_is_final,
  create_holding,
  create_dispute,
  add_withdrawals,
  create_retest,
  withdrawal_within_tolerance,
  disputed_bar_is_not_offered,
  only_custodians_confirm,
  custodians_agreed,
  seal_follows_a_move,
  bar_arrives_for_a_reason,
  holding_only_ends,
  bar_leaves_for_a_reason,
  holding_is_kept,
  seal_is_final,
  seal_is_kept,
  vault_is_kept,
  account_is_kept,
  compartment_is_kept,
  bar_is_kept,
  move_is_kept,
  move_bar_is_kept,
  confirmation_is_kept,
  dispute_is_kept,
  retest_is_kept,
  compartment_is_final,
  bar_is_final,
  confirmation_is_final,
  retest_is_final,
  clock_never_runs_backward,
  account_keeps_its_role,
  request_is_final,
  move_bar_is_final,
  dispute_only_resolves,
  index_holding_by_arrival,
  index_holding_by_departure,
  index_holding_after_retest,
  index_holding_before_retest,
  holding_starts_open,
  bars_arrive_with_their_move,
  bars_leave_with_their_move,
  retest_changes_one_holding,
  holding_keeps_its_start,
  db_rules.drop("bar_arrives_for_a_reason"),
  db_rules.drop("bar_leaves_for_a_reason"),
  move_seals_what_it_opens,
  new_seal_is_the_latest,
  seals_are_as_reported,
  custodians_accounts_are_open,
  move_starts_pending,
  report_is_of_a_pending_move,
  clock_never_runs_ahead,
  compartment_is_added_now,
  move_is_requested_now,
  move_ends_now,
  report_is_made_now,
  retest_is_made_now,
  dispute_is_raised_now,
  dispute_is_resolved_now,
  dispute_starts_open,
  bars_come_with_the_request,
  first_reserved_bars_are_as_held,
  retest_adds_up,
  bars_come_in_the_same_transaction,
  db_rules.drop("bars_come_with_the_request"),
  only_officers_request,
  only_assayers_retest,
  only_auditors_resolve,
]

pub const before_depositors: List<db.Step> = before_token_records + [
  create_token_issue,
  add_report_token,
  token_issue_is_final,
  token_issue_is_kept,
  token_is_issued_now,
  account_starts_with_no_token,
  new_token_is_recorded,
  account_has_its_latest_token,
  report_names_its_token,
  custodians_hold_their_tokens,
  add_report_outcome,
  report_has_its_outcome,
  warning_completes_nothing,
  custodian_has_three_tries,
]

pub type Migrations {}

// At startup the server runs any of these that it hasn't run before. To change a table, add a step
// at the end, and never edit one that has run.
pub Migrations is db.Schema {
  steps = before_depositors + [
    create_depositor,
    depositor_is_final,
    depositor_is_kept,
    depositor_is_added_now,
    add_holding_owner,
    add_retest_owner,
    add_move_owner,
    index_holding_by_owner,
    add_handovers,
    bars_arrive_with_their_move_2,
    move_seals_what_it_opens_2,
    seals_are_as_reported_2,
    db_rules.drop("bars_arrive_with_their_move"),
    db_rules.drop("move_seals_what_it_opens"),
    db_rules.drop("seals_are_as_reported"),
    handover_within_tolerance,
    disputed_bar_is_not_handed_over,
    reserved_bars_are_as_held,
    holding_keeps_its_owner,
    move_keeps_its_owners,
    owners_are_as_the_move_says,
    retest_keeps_the_owner,
    create_entry,
    move_has_its_entries,
    retest_has_its_entry,
    fill_entries,
    entry_is_final,
    entry_is_kept,
    entry_is_as_it_happened,
    entry_follows_the_last,
    create_correction,
    correction_is_final,
    correction_is_kept,
    correction_is_made_now,
    only_officers_correct,
    bar_changes_only_by_correction,
    db_rules.drop("bar_is_final"),
    correction_fits_its_bar,
    offered_bars_hold_gold,
    index_correction_by_old_stamp,
    stamp_misleads_nobody,
    add_bar_displaced_by,
    bar_changes_only_by_correction_2,
    db_rules.drop("bar_changes_only_by_correction"),
    displaced_bar_never_arrives,
    add_retest_last_report,
    retest_names_the_last_report,
    reports_follow_the_figures,
    analyze_bar_displaced_by,
  ]
}
