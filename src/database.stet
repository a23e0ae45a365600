// The tables, and the rules that the database enforces whichever route or program writes to them.
import server/db
import server/db_rules
import server/idempotency_sql

part database/retired

pub type Migrations {}

// At startup the server runs any of these that it hasn't run before. To change a table, add a step
// at the end, and never edit one that has run.
pub Migrations is db.Schema {
  steps = [
    // Another app has another id, so neither starts on the other's database. Only change it if you
    // copy this project to begin a new app.
    db.app_id("7bae363aa3282a78"),
    idempotency_sql.create_table,
    db.step(
      "create_account",
      """
        create table account (
          id bigserial primary key,
          name text not null unique,
          role text not null check (role in ('auditor', 'assayer', 'custodian', 'officer', 'admin')),
          token_hash bytea unique);
        insert into account (name, role) values ('admin', 'admin')
        """,
    ),
    db.step(
      "create_vault",
      """
        create table vault (is_only_row boolean primary key check (is_only_row), clock timestamptz not null);
        insert into vault values (true, now())
        """,
    ),
    db.step(
      "close_accounts",
      """
        alter table account
          add column is_open boolean not null default true,
          add constraint closed_has_no_token check (is_open or token_hash is null)
        """,
    ),
    db.step(
      "create_compartment",
      """
        create table compartment (
          id bigserial primary key,
          name text not null unique,
          added_at timestamptz not null)
        """,
    ),
    db.step(
      "create_move",
      """
        create table bar (
          id bigserial primary key,
          refiner text not null,
          serial text not null,
          unique (serial, refiner));

        create table move (
          id bigserial primary key,
          kind text not null check (kind in ('deposit', 'withdrawal', 'transfer', 'reseal')),
          status text not null default 'pending' check (status in ('pending', 'completed', 'canceled')),
          compartment_id bigint references compartment,
          requested_by bigint not null references account,
          requested_at timestamptz not null,
          ended_at timestamptz,
          canceled_by bigint references account,
          cancel_reason text,
          unique (id, status),
          check ((kind = 'withdrawal') = (compartment_id is null)),
          check ((status = 'pending') = (ended_at is null)));
        create index move_by_status on move (status, id);

        -- move_status follows the move's, so that an index can refuse a second reservation.
        create table move_bar (
          move_id bigint not null,
          move_status text not null default 'pending',
          bar_id bigint not null references bar,
          from_compartment_id bigint references compartment,
          gross_mg bigint not null,
          fineness_ppm bigint not null,
          pure_mg bigint not null check (pure_mg = gross_mg * fineness_ppm / 1000000),
          primary key (move_id, bar_id),
          foreign key (move_id, move_status) references move (id, status) on update cascade);
        create unique index reserved_once on move_bar (bar_id) where move_status = 'pending'
        """,
    ),
    db_rules.on_update("ended_move_is_final", "move", "old.status = 'pending'"),
    db.step(
      "create_holding",
      """
        alter table move
          add column first_custodian_id bigint references account,
          add column second_custodian_id bigint references account,
          add constraint two_custodians check (
            (status = 'completed') = coalesce(first_custodian_id <> second_custodian_id, false));

        create table confirmation (
          id bigserial primary key,
          move_id bigint not null references move,
          custodian_id bigint not null references account,
          confirmed_at timestamptz not null,
          seals jsonb not null);
        create index confirmation_by_move on confirmation (move_id, id);

        create table seal (
          id bigserial primary key,
          number text not null unique,
          compartment_id bigint not null references compartment,
          move_id bigint not null references move,
          applied_at timestamptz not null,
          unique (move_id, compartment_id));
        create index seal_by_compartment on seal (compartment_id, id);

        -- A stretch of time that a bar spent in one compartment with one set of figures. The present
        -- and the past are both read from here, and no running total is kept anywhere.
        create table holding (
          id bigserial primary key,
          bar_id bigint not null references bar,
          compartment_id bigint not null references compartment,
          gross_mg bigint not null,
          fineness_ppm bigint not null,
          pure_mg bigint not null check (pure_mg = gross_mg * fineness_ppm / 1000000),
          since timestamptz not null,
          until timestamptz check (until >= since),
          begun_by_move bigint references move,
          ended_by_move bigint references move);
        create unique index in_one_place on holding (bar_id) where until is null;
        create index holding_by_bar on holding (bar_id, id);
        create index holding_by_compartment on holding (compartment_id, bar_id)
        """,
    ),
    db.step(
      "create_dispute",
      """
        create table dispute (
          id bigserial primary key,
          bar_id bigint not null references bar,
          reason text not null,
          raised_by bigint not null references account,
          raised_at timestamptz not null,
          resolution text,
          resolved_by bigint references account,
          resolved_at timestamptz);
        create index dispute_by_bar on dispute (bar_id, id)
        """,
    ),
    db.step(
      "add_withdrawals",
      """
        alter table move
          add column recipient text,
          add column requested_mg bigint,
          add column tolerance_mg bigint,
          add constraint withdrawal_has_a_demand check (
            (kind = 'withdrawal') = coalesce(tolerance_mg between 0 and requested_mg - 1, false))
        """,
    ),
    db.step(
      "create_retest",
      """
        create table retest (
          id bigserial primary key,
          bar_id bigint not null references bar,
          compartment_id bigint not null references compartment,
          assayer_id bigint not null references account,
          tested_at timestamptz not null,
          gross_before_mg bigint not null,
          gross_after_mg bigint not null,
          fineness_before_ppm bigint not null,
          fineness_after_ppm bigint not null,
          pure_before_mg bigint not null,
          pure_after_mg bigint not null,
          change_mg bigint not null generated always as (pure_after_mg - pure_before_mg) stored,
          compartment_before_mg bigint not null,
          compartment_after_mg bigint not null
            generated always as (compartment_before_mg + pure_after_mg - pure_before_mg) stored,
          vault_before_mg bigint not null,
          vault_after_mg bigint not null
            generated always as (vault_before_mg + pure_after_mg - pure_before_mg) stored);
        create index retest_by_bar on retest (bar_id, id);

        alter table holding
          add column begun_by_retest bigint references retest,
          add column ended_by_retest bigint references retest,
          add constraint begun_for_a_reason check (num_nonnulls(begun_by_move, begun_by_retest) = 1),
          add constraint ended_for_a_reason check (
            num_nonnulls(ended_by_move, ended_by_retest) = num_nonnulls(until))
        """,
    ),

    // The routes never try to break these, so one that does is a bug, and is rolled back with
    // a 500.
    db_rules.always(
      "withdrawal_within_tolerance",
      "move",
      """
        kind <> 'withdrawal' or status = 'canceled' or tolerance_mg >= abs(requested_mg
          - (select coalesce(sum(pure_mg), 0) from move_bar where move_id = move.id))
        """,
    ),
    db_rules.always(
      "disputed_bar_is_not_offered",
      "dispute",
      """
        resolved_at is not null or not exists (
          select 1 from move_bar join move on move.id = move_bar.move_id
          where move_bar.bar_id = dispute.bar_id and move_bar.move_status = 'pending'
            and move.kind = 'withdrawal')
        """,
    ),
    db_rules.on_insert(
      "only_custodians_confirm",
      "confirmation",
      """
        exists (select 1 from account where id = new.custodian_id and role = 'custodian')
        """,
    ),
    db_rules.always(
      "custodians_agreed",
      "move",
      """
        status <> 'completed' or exists (
          select 1 from confirmation one join confirmation other on other.move_id = one.move_id
          where one.move_id = move.id and one.custodian_id = move.first_custodian_id
            and other.custodian_id = move.second_custodian_id and one.seals = other.seals)
        """,
    ),
    db_rules.on_insert(
      "seal_follows_a_move",
      "seal",
      """
        exists (select 1 from move
          where id = new.move_id and status = 'completed' and ended_at = new.applied_at)
        """,
    ),
    bar_arrives_for_a_reason,
    db_rules.on_update(
      "holding_only_ends",
      "holding",
      """
        old.until is null
          and (new.bar_id, new.compartment_id, new.gross_mg, new.fineness_ppm, new.since)
            = (old.bar_id, old.compartment_id, old.gross_mg, old.fineness_ppm, old.since)
        """,
    ),
    bar_leaves_for_a_reason,
    db_rules.on_delete("holding_is_kept", "holding", "false"),
    db_rules.on_update("seal_is_final", "seal", "false"),
    db_rules.on_delete("seal_is_kept", "seal", "false"),

    // Nothing that has been recorded is deleted, and only these things are edited: a move or a
    // holding ends, a dispute is resolved, an account is closed or gets a token, a retest changes
    // the figures in a pending move, and a correction changes a bar's stamp.
    db_rules.on_delete("vault_is_kept", "vault", "false"),
    db_rules.on_delete("account_is_kept", "account", "false"),
    db_rules.on_delete("compartment_is_kept", "compartment", "false"),
    db_rules.on_delete("bar_is_kept", "bar", "false"),
    db_rules.on_delete("move_is_kept", "move", "false"),
    db_rules.on_delete("move_bar_is_kept", "move_bar", "false"),
    db_rules.on_delete("confirmation_is_kept", "confirmation", "false"),
    db_rules.on_delete("dispute_is_kept", "dispute", "false"),
    db_rules.on_delete("retest_is_kept", "retest", "false"),
    db_rules.on_update("compartment_is_final", "compartment", "false"),
    bar_is_final,
    db_rules.on_update("confirmation_is_final", "confirmation", "false"),
    db_rules.on_update("retest_is_final", "retest", "false"),
    db_rules.on_update("clock_never_runs_backward", "vault", "new.clock >= old.clock"),
    db_rules.on_update(
      "account_keeps_its_role",
      "account",
      "(new.id, new.name, new.role) = (old.id, old.name, old.role) and new.is_open <= old.is_open",
    ),
    db_rules.on_update(
      "request_is_final",
      "move",
      """
        (new.id, new.kind, new.compartment_id, new.recipient, new.requested_mg, new.tolerance_mg,
          new.requested_by, new.requested_at)
        is not distinct from
        (old.id, old.kind, old.compartment_id, old.recipient, old.requested_mg, old.tolerance_mg,
          old.requested_by, old.requested_at)
        """,
    ),
    db_rules.on_update(
      "move_bar_is_final",
      "move_bar",
      """
        old.move_status = 'pending'
          and (new.move_id, new.bar_id, new.from_compartment_id)
            is not distinct from (old.move_id, old.bar_id, old.from_compartment_id)
          and ((new.gross_mg, new.fineness_ppm) = (old.gross_mg, old.fineness_ppm)
            or (new.move_status = 'pending' and new.from_compartment_id is not null))
        """,
    ),
    db_rules.on_update(
      "dispute_only_resolves",
      "dispute",
      """
        old.resolved_at is null and num_nulls(new.resolution, new.resolved_by, new.resolved_at) = 0
          and (new.id, new.bar_id, new.reason, new.raised_by, new.raised_at)
            = (old.id, old.bar_id, old.reason, old.raised_by, old.raised_at)
        """,
    ),

    // The holdings are exactly what the completed moves and the retests say, with none missing and
    // none to spare. A move's bars are compared all at once, which is quicker than one at a time.
    db.step(
      "index_holding_by_arrival",
      """
        create index concurrently if not exists holding_by_arrival on holding (begun_by_move)
        where begun_by_move is not null
        """,
    ),
    db.step(
      "index_holding_by_departure",
      """
        create index concurrently if not exists holding_by_departure on holding (ended_by_move)
        where ended_by_move is not null
        """,
    ),
    db.step(
      "index_holding_after_retest",
      """
        create index concurrently if not exists holding_after_retest on holding (begun_by_retest)
        where begun_by_retest is not null
        """,
    ),
    db.step(
      "index_holding_before_retest",
      """
        create index concurrently if not exists holding_before_retest on holding (ended_by_retest)
        where ended_by_retest is not null
        """,
    ),
    db_rules.on_insert("holding_starts_open", "holding", "new.until is null"),
    bars_arrive_with_their_move,
    db_rules.always(
      "bars_leave_with_their_move",
      "move",
      """
        array(select row(bar_id, compartment_id, gross_mg, fineness_ppm, until)
          from holding where ended_by_move = move.id order by bar_id)
        = case when status = 'completed' and kind <> 'deposit' then
          array(select row(bar_id, from_compartment_id, gross_mg, fineness_ppm, move.ended_at)
            from move_bar where move_id = move.id order by bar_id)
          else array[]::record[] end
        """,
    ),
    db_rules.always(
      "retest_changes_one_holding",
      "retest",
      """
        array(select row(bar_id, compartment_id, gross_mg, fineness_ppm, pure_mg, until)
          from holding where ended_by_retest = retest.id)
        = array[row(
          bar_id, compartment_id, gross_before_mg, fineness_before_ppm, pure_before_mg, tested_at)]
        and array(select row(bar_id, compartment_id, gross_mg, fineness_ppm, pure_mg, since)
          from holding where begun_by_retest = retest.id)
        = array[row(
          bar_id, compartment_id, gross_after_mg, fineness_after_ppm, pure_after_mg, tested_at)]
        """,
    ),
    db_rules.on_update(
      "holding_keeps_its_start",
      "holding",
      """
        (new.id, new.begun_by_move, new.begun_by_retest)
          is not distinct from (old.id, old.begun_by_move, old.begun_by_retest)
        """,
    ),
    db_rules.drop("bar_arrives_for_a_reason"),
    db_rules.drop("bar_leaves_for_a_reason"),
    move_seals_what_it_opens,
    db_rules.on_insert(
      "new_seal_is_the_latest",
      "seal",
      "not exists (select 1 from seal where compartment_id = new.compartment_id and id > new.id)",
    ),
    seals_are_as_reported,
    db_rules.on_update(
      "custodians_accounts_are_open",
      "move",
      """
        not exists (select 1 from account
          where id in (new.first_custodian_id, new.second_custodian_id) and not is_open)
        """,
    ),

    // Otherwise a move could be added already completed, and skip the two rules above.
    db_rules.on_insert("move_starts_pending", "move", "new.status = 'pending'"),

    // The report that completes a move is saved along with it.
    db_rules.on_insert(
      "report_is_of_a_pending_move",
      "confirmation",
      """
        exists (select 1 from move where id = new.move_id and (status = 'pending'
          or (ended_at = new.confirmed_at
            and new.custodian_id in (first_custodian_id, second_custodian_id))))
        """,
    ),

    // A change is dated by the vault's clock, which its transaction has brought up to date. So
    // nothing can be written into the past. A holding or a seal has its move's or retest's date.
    db_rules.on_update(
      "clock_never_runs_ahead",
      "vault",
      "new.clock <= greatest(old.clock, now(), clock_timestamp())",
    ),
    db_rules.on_insert(
      "compartment_is_added_now",
      "compartment",
      "new.added_at = (select clock from vault where clock >= now())",
    ),
    db_rules.on_insert(
      "move_is_requested_now",
      "move",
      "new.requested_at = (select clock from vault where clock >= now())",
    ),
    db_rules.on_update(
      "move_ends_now",
      "move",
      "new.ended_at = (select clock from vault where clock >= now())",
    ),
    db_rules.on_insert(
      "report_is_made_now",
      "confirmation",
      "new.confirmed_at = (select clock from vault where clock >= now())",
    ),
    db_rules.on_insert(
      "retest_is_made_now",
      "retest",
      "new.tested_at = (select clock from vault where clock >= now())",
    ),
    db_rules.on_insert(
      "dispute_is_raised_now",
      "dispute",
      "new.raised_at = (select clock from vault where clock >= now())",
    ),
    db_rules.on_update(
      "dispute_is_resolved_now",
      "dispute",
      "new.resolved_at = (select clock from vault where clock >= now())",
    ),
    db_rules.on_insert("dispute_starts_open", "dispute", "new.resolved_at is null"),
    bars_come_with_the_request,
    first_reserved_bars_are_as_held,

    // The totals that a retest records are the sums of the holdings.
    db.step(
      "retest_adds_up",
      """
        create function retest_adds_up() returns trigger
        language plpgsql set search_path from current as $$
        begin
          if (
            select (sum(pure_mg), sum(pure_mg) filter (where compartment_id = new.compartment_id))
              is distinct from (new.vault_after_mg, new.compartment_after_mg)
            from holding where until is null)
          then
            raise check_violation using constraint = 'retest_adds_up';
          end if;
          return null;
        end $$;

        create constraint trigger retest_adds_up after insert on retest
          initially deferred for each row execute function retest_adds_up()
        """,
    ),

    // Only the transaction that adds a move can give it bars. A pending move's row is never
    // updated, so its xmin is that transaction, as long as it wasn't added inside a savepoint. It's
    // a plain trigger because a db_rule can't ask which transaction is running.
    db.step(
      "bars_come_in_the_same_transaction",
      """
        create function bars_come_in_the_same_transaction() returns trigger
        language plpgsql set search_path from current as $$
        begin
          if exists (
            select 1 from move where id = any(array(select distinct move_id from added))
              and not (status = 'pending' and xmin = pg_current_xact_id()::xid))
          then
            raise check_violation using constraint = 'bars_come_in_the_same_transaction';
          end if;
          return null;
        end $$;

        create trigger bars_come_in_the_same_transaction after insert on move_bar
          referencing new table as added
          for each statement execute function bars_come_in_the_same_transaction()
        """,
    ),
    db_rules.drop("bars_come_with_the_request"),

    // An account has one role, so a custodian can't request a move or free a disputed bar for it.
    db_rules.on_insert(
      "only_officers_request",
      "move",
      "exists (select 1 from account where id = new.requested_by and role = 'officer')",
    ),
    db_rules.on_insert(
      "only_assayers_retest",
      "retest",
      "exists (select 1 from account where id = new.assayer_id and role = 'assayer')",
    ),
    db_rules.on_update(
      "only_auditors_resolve",
      "dispute",
      "exists (select 1 from account where id = new.resolved_by and role = 'auditor')",
    ),

    // Each token that's issued is recorded, and an account and a report each name theirs. That's
    // null for a token from before this record was kept. An older build would issue tokens with no
    // record, and count the reports that have been withdrawn.
    db.step(
      "create_token_issue",
      """
        create table token_issue (
          id bigserial primary key,
          account_id bigint not null references account,
          issued_at timestamptz not null);
        create index token_issue_by_account on token_issue (account_id, id);
        alter table account add column token_id bigint references token_issue
        """,
    ).block_rollback(),
    db.step(
      "add_report_token",
      "alter table confirmation add column token_id bigint references token_issue",
    ),
    db_rules.on_update("token_issue_is_final", "token_issue", "false"),
    db_rules.on_delete("token_issue_is_kept", "token_issue", "false"),
    db_rules.on_insert(
      "token_is_issued_now",
      "token_issue",
      "new.issued_at = (select clock from vault where clock >= now())",
    ),
    db_rules.on_insert("account_starts_with_no_token", "account", "new.token_hash is null"),
    db_rules.on_update(
      "new_token_is_recorded",
      "account",
      """
        case when new.token_hash is null or new.token_hash = old.token_hash
          then new.token_id is not distinct from old.token_id
          else new.token_id > coalesce(old.token_id, 0) end
        """,
    ),
    db_rules.always(
      "account_has_its_latest_token",
      "account",
      "token_id is not distinct from (select max(id) from token_issue where account_id = account.id)",
    ),
    db_rules.on_insert(
      "report_names_its_token",
      "confirmation",
      "new.token_id is not distinct from (select token_id from account where id = new.custodian_id)",
    ),
    db_rules.on_update(
      "custodians_hold_their_tokens",
      "move",
      """
        not exists (select 1 from account
          where id in (new.first_custodian_id, new.second_custodian_id)
            and token_id is distinct from (select report.token_id from confirmation report
              where report.move_id = new.id and report.custodian_id = account.id
              order by report.id desc limit 1))
        """,
    ),

    // It's null for a report from before outcomes were recorded.
    db.step("add_report_outcome", "alter table confirmation add column outcome text"),
    db_rules.on_insert("report_has_its_outcome", "confirmation", "new.outcome is not null"),

    // A warning about a seal never counts, even if that seal later comes on record.
    db_rules.on_update(
      "warning_completes_nothing",
      "move",
      """
        not exists (select 1 from account
          where id in (new.first_custodian_id, new.second_custodian_id)
            and 'wrong_old_seal' = (select report.outcome from confirmation report
              where report.move_id = new.id and report.custodian_id = account.id
              order by report.id desc limit 1))
        """,
    ),

    // After three disagreements on a move, only a custodian's warnings are kept.
    db_rules.on_insert(
      "custodian_has_three_tries",
      "confirmation",
      """
        new.outcome is not distinct from 'wrong_old_seal' or 3 > (select count(*) from confirmation
          where move_id = new.move_id and custodian_id = new.custodian_id
            and outcome = 'seals_disagree' and id <> new.id)
        """,
    ),

    // House has always existed.
    db.step(
      "create_depositor",
      """
        create table depositor (
          id bigserial primary key,
          name text not null unique,
          added_at timestamptz not null);
        insert into depositor (name, added_at) values ('House', '-infinity')
        """,
    ),
    db_rules.on_update("depositor_is_final", "depositor", "false"),
    db_rules.on_delete("depositor_is_kept", "depositor", "false"),
    db_rules.on_insert(
      "depositor_is_added_now",
      "depositor",
      "new.added_at = (select clock from vault where clock >= now())",
    ),

    // All the gold from before there were owners is House's, but a new row has to name its own. An
    // older build would offer one depositor's bars to another.
    db.step(
      "add_holding_owner",
      """
        alter table holding add column owner_id bigint not null default 1 references depositor;
        alter table holding alter column owner_id drop default
        """,
    ).block_rollback(),
    db.step(
      "add_retest_owner",
      """
        alter table retest add column owner_id bigint not null default 1 references depositor;
        alter table retest alter column owner_id drop default
        """,
    ),

    // The rules refuse an update of a move, so the old ones get their owner as the column is added.
    db.step(
      "add_move_owner",
      """
        alter table move add column owner_id bigint references depositor
          generated always as (case when kind in ('deposit', 'withdrawal') then 1 end) stored;
        alter table move
          alter column owner_id drop expression,
          add constraint move_has_an_owner check ((kind in ('transfer', 'reseal')) = (owner_id is null))
        """,
    ),
    db.step(
      "index_holding_by_owner",
      "create index concurrently if not exists holding_by_owner on holding (owner_id, bar_id)",
    ),

    // A handover names no compartment, and has a demand only if it's by amount.
    db.step(
      "add_handovers",
      """
        alter table move
          add column new_owner_id bigint references depositor,
          add constraint handover_has_two_owners check (case when kind = 'handover'
            then coalesce(new_owner_id <> owner_id, false) else new_owner_id is null end),
          drop constraint move_kind_check,
          add constraint move_kind_check check (
            kind in ('deposit', 'withdrawal', 'transfer', 'reseal', 'handover')),
          drop constraint move_check,
          add constraint move_check check (
            (kind in ('withdrawal', 'handover')) = (compartment_id is null)),
          drop constraint withdrawal_has_a_demand,
          add constraint withdrawal_has_a_demand check (
            (kind = 'withdrawal' or (kind = 'handover' and num_nonnulls(requested_mg, tolerance_mg) > 0))
              = coalesce(tolerance_mg between 0 and requested_mg - 1, false))
        """,
    ),

    // These three replace the rules of the same names, since a handover's bars stay where they are
    // and it opens nothing. They say the same of every other move.
    db_rules.always(
      "bars_arrive_with_their_move_2",
      "move",
      """
        array(select row(bar_id, compartment_id, gross_mg, fineness_ppm, since)
          from holding where begun_by_move = move.id order by bar_id)
        = case when status = 'completed' and kind <> 'withdrawal' then
          array(select row(bar_id, coalesce(move.compartment_id, from_compartment_id),
              gross_mg, fineness_ppm, move.ended_at)
            from move_bar where move_id = move.id order by bar_id)
          else array[]::record[] end
        """,
    ),
    db_rules.always(
      "move_seals_what_it_opens_2",
      "move",
      """
        array(select compartment_id from seal where move_id = move.id order by compartment_id)
        = case when status = 'completed' and kind <> 'handover' then
          array(select distinct door from unnest(
              array(select from_compartment_id from move_bar where move_id = move.id)
                || move.compartment_id) door
            where door is not null order by door)
          else array[]::bigint[] end
        """,
    ),
    db_rules.on_update(
      "seals_are_as_reported_2",
      "move",
      """
        new.status <> 'completed' or (
          select coalesce(jsonb_agg(jsonb_strip_nulls(jsonb_build_object(
            'compartment_id', seal.compartment_id,
            'old_seal', (select broken.number from seal broken
              where broken.compartment_id = seal.compartment_id and broken.id < seal.id
              order by broken.id desc limit 1),
            'new_seal', seal.number)) order by seal.compartment_id), '[]')
          from seal where move_id = new.id)
        = all (array[
          (select seals from confirmation
            where move_id = new.id and custodian_id = new.first_custodian_id order by id desc limit 1),
          (select seals from confirmation
            where move_id = new.id and custodian_id = new.second_custodian_id order by id desc limit 1)])
        """,
    ),
    db_rules.drop("bars_arrive_with_their_move"),
    db_rules.drop("move_seals_what_it_opens"),
    db_rules.drop("seals_are_as_reported"),

    // A handover is held to what a withdrawal is.
    db_rules.always(
      "handover_within_tolerance",
      "move",
      """
        kind <> 'handover' or requested_mg is null or status = 'canceled'
          or tolerance_mg >= abs(requested_mg
            - (select coalesce(sum(pure_mg), 0) from move_bar where move_id = move.id))
        """,
    ),
    db_rules.always(
      "disputed_bar_is_not_handed_over",
      "dispute",
      """
        resolved_at is not null or not exists (
          select 1 from move_bar join move on move.id = move_bar.move_id
          where move_bar.bar_id = dispute.bar_id and move_bar.move_status = 'pending'
            and move.kind = 'handover')
        """,
    ),

    // This adds that a pending withdrawal or handover lists only its owner's bars.
    db.step(
      "reserved_bars_are_the_owners",
      """
        create or replace function reserved_bars_are_as_held() returns trigger
        language plpgsql set search_path from current set enable_seqscan = off set jit = off as $$
        declare
          checked move;
        begin
          if tg_table_name = 'move' then
            select * into checked from move where id = new.id;
          else
            select * into checked from move where id = (
              select move_id from move_bar where bar_id = new.bar_id and move_status = 'pending');
          end if;

          if exists (
            select 1 from move_bar line left join lateral (
              select * from holding where bar_id = line.bar_id and until is null limit 1) held on true
            where line.move_id = checked.id and case checked.kind
              when 'reseal' then true
              when 'deposit' then held.id is not null or line.from_compartment_id is not null
              else (held.compartment_id, held.gross_mg, held.fineness_ppm)
                  is distinct from (line.from_compartment_id, line.gross_mg, line.fineness_ppm)
                or held.compartment_id = checked.compartment_id
                or held.owner_id <> checked.owner_id
            end)
          then
            raise check_violation using constraint = 'reserved_bars_are_as_held';
          end if;
          return null;
        end $$
        """,
    ),

    // A bar only gets an owner, or loses one, by a completed move in that depositor's name. The
    // rules above stop a move or a retest from gaining holdings later, so each is checked just
    // once.
    db_rules.on_update("holding_keeps_its_owner", "holding", "new.owner_id = old.owner_id"),
    db_rules.on_update(
      "move_keeps_its_owners",
      "move",
      "(new.owner_id, new.new_owner_id) is not distinct from (old.owner_id, old.new_owner_id)",
    ),
    db_rules.on_update(
      "owners_are_as_the_move_says",
      "move",
      """
        case when new.owner_id is null then
          array(select row(bar_id, owner_id) from holding where begun_by_move = new.id order by bar_id)
          = array(select row(bar_id, owner_id) from holding where ended_by_move = new.id order by bar_id)
        else
          new.owner_id = all (array(select owner_id from holding where ended_by_move = new.id))
          and coalesce(new.new_owner_id, new.owner_id)
            = all (array(select owner_id from holding where begun_by_move = new.id))
        end
        """,
    ),
    db_rules.on_insert(
      "retest_keeps_the_owner",
      "retest",
      """
        new.owner_id = all (array(select owner_id from holding where ended_by_retest = new.id))
          and new.owner_id = all (array(select owner_id from holding where begun_by_retest = new.id))
        """,
    ),

    // An entry is a line of a depositor's statement. Every completed move in a depositor's name has
    // one for each of its owners, and so has every retest. Their order is by `at`, and then `id`.
    db.step(
      "create_entry",
      """
        create table entry (
          id bigserial primary key,
          owner_id bigint not null references depositor,
          at timestamptz not null,
          kind text not null,
          move_id bigint references move,
          retest_id bigint unique references retest,
          change_mg bigint not null,
          balance_mg bigint not null,
          unique (move_id, owner_id),
          constraint entry_has_one_cause check (num_nonnulls(move_id, retest_id) = 1));
        create index entry_by_owner on entry (owner_id, at, id)
        """,
    ),
    db_rules.on_update(
      "move_has_its_entries",
      "move",
      """
        new.status <> 'completed' or num_nonnulls(new.owner_id, new.new_owner_id)
          = (select count(*) from entry where move_id = new.id)
        """,
    ),
    db_rules.on_insert(
      "retest_has_its_entry",
      "retest",
      "exists (select 1 from entry where retest_id = new.id)",
    ),

    // This enters an older database's history, which is all House's. Changes share a time if the
    // clock was set back, so their order is worked out. Seals' ids give the moves' order, and
    // holdings' ids say which deposit a retest follows. From then until the next deposit, each
    // withdrawal lowers the net gold that moves have brought in, and a retest's vault total says
    // how much that was.
    db.step(
      "fill_entries",
      """
        with change as (
          select kind, id as move_id, null::bigint as retest_id, ended_at as at,
            (select coalesce(sum(pure_mg), 0) from move_bar where move_id = move.id)
              * case kind when 'deposit' then 1 else -1 end as change_mg,
            (select id from holding where begun_by_move = move.id order by bar_id limit 1) as holding_id,
            (select id from seal where move_id = move.id order by compartment_id limit 1) as seal_id,
            null::bigint as vault_after_mg
          from move where status = 'completed' and kind in ('deposit', 'withdrawal')
          union all
          select 'retest', null, retest.id, tested_at, change_mg, holding.id, null, vault_after_mg
          from retest join holding on begun_by_retest = retest.id),
        placed as (
          select *,
            count(*) filter (where kind = 'deposit') over (order by seal_id) as deposits,
            sum(change_mg) over (order by seal_id) as moved_mg
          from change where kind <> 'retest'
          union all
          select * from (
            select *,
              count(*) filter (where kind = 'deposit') over by_holding,
              vault_after_mg - sum(change_mg) filter (where kind = 'retest') over by_holding
            from change window by_holding as (order by holding_id)) among_deposits
          where kind = 'retest')
        insert into entry (owner_id, at, kind, move_id, retest_id, change_mg, balance_mg)
        select 1, at, kind, move_id, retest_id, change_mg, sum(change_mg) over in_order
        from placed window in_order as (order by at, deposits, moved_mg desc, seal_id, retest_id)
        order by at, deposits, moved_mg desc, seal_id, retest_id
        """,
    ),
    db_rules.on_update("entry_is_final", "entry", "false"),
    db_rules.on_delete("entry_is_kept", "entry", "false"),
    db_rules.on_insert(
      "entry_is_as_it_happened",
      "entry",
      """
        exists (select 1 from move
          where id = new.move_id and status = 'completed' and kind = new.kind and ended_at = new.at
            and new.owner_id in (move.owner_id, move.new_owner_id)
            and new.change_mg = (select sum(pure_mg) from move_bar where move_id = move.id)
              * case when kind = 'deposit' or new.owner_id = move.new_owner_id then 1 else -1 end)
        or exists (select 1 from retest
          where id = new.retest_id and new.kind = 'retest' and tested_at = new.at
            and owner_id = new.owner_id and change_mg = new.change_mg)
        """,
    ),
    db_rules.on_insert(
      "entry_follows_the_last",
      "entry",
      """
        new.id = (select id from entry where owner_id = new.owner_id order by at desc, id desc limit 1)
          and new.balance_mg = new.change_mg + coalesce((select balance_mg from entry
            where owner_id = new.owner_id order by at desc, id desc offset 1 limit 1), 0)
        """,
    ),

    // A bar has its present stamp, and names the correction that gave it that. `last_move_id` is
    // the latest move that had been requested, which says what came first even if their times are
    // the same. An older build would show a corrected stamp on the dates before its correction.
    db.step(
      "create_correction",
      """
        create table correction (
          id bigserial primary key,
          bar_id bigint not null references bar,
          old_refiner text not null,
          old_serial text not null,
          refiner text not null,
          serial text not null,
          reason text not null,
          corrected_by bigint not null references account,
          corrected_at timestamptz not null,
          last_move_id bigint not null references move,
          constraint correction_has_a_new_stamp check ((refiner, serial) <> (old_refiner, old_serial)));
        create index correction_by_bar on correction (bar_id, id);
        alter table bar add column correction_id bigint references correction
        """,
    ).block_rollback(),
    db_rules.on_update("correction_is_final", "correction", "false"),
    db_rules.on_delete("correction_is_kept", "correction", "false"),
    db_rules.on_insert(
      "correction_is_made_now",
      "correction",
      """
        new.corrected_at = (select clock from vault where clock >= now())
          and new.last_move_id = (select max(id) from move)
        """,
    ),
    db_rules.on_insert(
      "only_officers_correct",
      "correction",
      "exists (select 1 from account where id = new.corrected_by and role = 'officer')",
    ),
    bar_changes_only_by_correction,
    db_rules.drop("bar_is_final"),

    // This is a plain trigger because db_rules would make a note for each bar that any move writes.
    db.step(
      "correction_fits_its_bar",
      """
        create function correction_fits_its_bar() returns trigger
        language plpgsql set search_path from current set enable_seqscan = off set jit = off as $$
        begin
          if not exists (select 1 from bar where id = new.bar_id and correction_id = new.id) then
            raise check_violation using constraint = 'correction_takes_effect';
          end if;

          if not exists (select 1 from holding where bar_id = new.bar_id and until is null)
            or exists (select 1 from move_bar where bar_id = new.bar_id and move_status = 'pending')
          then
            raise check_violation using constraint = 'corrected_bar_is_held_and_free';
          end if;
          return null;
        end $$;

        create constraint trigger correction_fits_its_bar after insert on correction
          initially deferred for each row execute function correction_fits_its_bar()
        """,
    ),

    // A move for an amount isn't requested with a bar that holds no gold, or left pending by a
    // retest that finds one. An older database may have such a move already, so a retest only
    // answers for its own bar. An older build couldn't read the reason that a move is canceled
    // with.
    db.step(
      "offered_bars_hold_gold",
      """
        create function offered_bars_hold_gold() returns trigger
        language plpgsql set search_path from current set enable_seqscan = off set jit = off as $$
        declare
          is_broken boolean;
        begin
          if tg_table_name = 'move' then
            is_broken = exists (select 1 from move_bar where move_id = new.id and pure_mg = 0);
          else
            is_broken = exists (select 1 from move_bar join move on move.id = move_id
              where bar_id = new.bar_id and move_status = 'pending' and requested_mg is not null);
          end if;

          if is_broken then
            raise check_violation using constraint = 'offered_bars_hold_gold';
          end if;
          return null;
        end $$;

        create constraint trigger offered_bars_hold_gold after insert on move
          initially deferred for each row when (new.requested_mg is not null)
          execute function offered_bars_hold_gold();
        create constraint trigger offered_bars_hold_gold after insert on retest
          initially deferred for each row when (new.pure_after_mg = 0)
          execute function offered_bars_hold_gold()
        """,
    ).block_rollback(),

    // Custodians find a bar by what's stamped on it. So no bar takes a stamp that may really be on
    // a disputed bar in the vault, or on another depositor's.
    db.step(
      "index_correction_by_old_stamp",
      """
        create index concurrently if not exists correction_by_old_stamp
        on correction (old_serial, old_refiner)
        """,
    ),
    db.step(
      "stamp_misleads_nobody",
      """
        create function stamp_misleads_nobody() returns trigger
        language plpgsql set search_path from current set enable_seqscan = off set jit = off as $$
        begin
          if exists (
            select 1 from correction earlier
              join holding other on other.bar_id = earlier.bar_id and other.until is null
              join holding own on own.bar_id = new.bar_id and own.until is null
            where (earlier.old_serial, earlier.old_refiner) = (new.serial, new.refiner)
              and other.bar_id <> own.bar_id
              and (other.owner_id <> own.owner_id
                or exists (select 1 from dispute where bar_id = other.bar_id and resolved_at is null)))
          then
            raise check_violation using constraint = 'stamp_misleads_nobody';
          end if;
          return null;
        end $$;

        create constraint trigger stamp_misleads_nobody after insert on correction
          initially deferred for each row execute function stamp_misleads_nobody()
        """,
    ),

    // A bar that only canceled deposits have named is displaced when a correction gives its stamp
    // to another. Its row stays for those deposits to show. An older build would find two bars by
    // it.
    db.step(
      "add_bar_displaced_by",
      """
        alter table bar
          add column displaced_by bigint references correction,
          drop constraint bar_serial_refiner_key;
        create unique index bar_serial_refiner_key on bar (serial, refiner) where displaced_by is null
        """,
    ).block_rollback(),
    db_rules.on_update(
      "bar_changes_only_by_correction_2",
      "bar",
      """
        new.id = old.id and old.displaced_by is null and case when new.displaced_by is null then
          new.correction_id > coalesce(old.correction_id, 0)
            and exists (select 1 from correction
              where id = new.correction_id and bar_id = new.id
                and (old_refiner, old_serial, refiner, serial)
                  = (old.refiner, old.serial, new.refiner, new.serial))
        else
          (new.refiner, new.serial) = (old.refiner, old.serial) and new.correction_id is null
            and exists (select 1 from correction
              where id = new.displaced_by and (refiner, serial) = (new.refiner, new.serial))
        end
        """,
    ),
    db_rules.drop("bar_changes_only_by_correction"),

    // So the unique index covers every bar that has arrived, or is in a pending deposit.
    db.step(
      "displaced_bar_never_arrives",
      """
        create function displaced_bar_never_arrives() returns trigger
        language plpgsql set search_path from current set enable_seqscan = off set jit = off as $$
        declare
          is_broken boolean;
        begin
          if tg_table_name = 'move' then
            is_broken = exists (select 1 from move_bar
              where move_id = new.id and (select displaced_by from bar where id = bar_id) is not null);
          else
            is_broken = exists (select 1 from holding where bar_id = new.id)
              or exists (select 1 from move_bar where bar_id = new.id and move_status = 'pending');
          end if;

          if is_broken then
            raise check_violation using constraint = 'displaced_bar_never_arrives';
          end if;
          return null;
        end $$;

        create constraint trigger displaced_bar_never_arrives after insert on move
          initially deferred for each row when (new.kind = 'deposit')
          execute function displaced_bar_never_arrives();
        create constraint trigger displaced_bar_never_arrives after update on bar
          initially deferred for each row when (new.displaced_by is not null)
          execute function displaced_bar_never_arrives()
        """,
    ),

    // `last_report_id` is the latest report that had been made, which says what came first even if
    // their times are the same. An older retest has only its time to go by. An older build would
    // count the reports that a retest has withdrawn.
    db.step(
      "add_retest_last_report",
      """
        create function last_report_id() returns bigint
        language sql set search_path from current as 'select max(id) from confirmation';
        alter table retest add column last_report_id bigint references confirmation;
        alter table retest alter column last_report_id set default last_report_id()
        """,
    ).block_rollback(),
    db_rules.on_insert(
      "retest_names_the_last_report",
      "retest",
      "new.last_report_id = (select max(id) from confirmation)",
    ),

    // Both of a move's reports were made since its bars' figures last changed.
    db.step(
      "reports_follow_the_figures",
      """
        create function reports_follow_the_figures() returns trigger
        language plpgsql set search_path from current set enable_seqscan = off set jit = off as $$
        declare
          report confirmation;
        begin
          select * into report from (
            select distinct on (custodian_id) * from confirmation
            where move_id = new.id and custodian_id in (new.first_custodian_id, new.second_custodian_id)
            order by custodian_id, id desc) latest
          order by id limit 1;

          if exists (
            select 1 from move_bar join retest using (bar_id)
            where move_id = new.id
              and (gross_after_mg, fineness_after_ppm) <> (gross_before_mg, fineness_before_ppm)
              and coalesce(last_report_id >= report.id, tested_at > report.confirmed_at))
          then
            raise check_violation using constraint = 'reports_follow_the_figures';
          end if;
          return null;
        end $$;

        create constraint trigger reports_follow_the_figures after update on move
          initially deferred for each row when (new.status = 'completed')
          execute function reports_follow_the_figures()
        """,
    ),

    // With no statistics for `displaced_by`, Postgres supposes that nearly every bar is displaced,
    // and reads them all to list one compartment's. It analyzes a new table by itself.
    db.step(
      "analyze_bar_displaced_by",
      """
        do $$ begin
          if (select reltuples from pg_class where oid = 'bar'::regclass) > 0 then
            analyze bar (displaced_by);
          end if;
        end $$
        """,
    ),
  ]
}
