// The steps that created, altered, indexed and filled the tables, oldest first. Later steps change
// what earlier ones made, so see tables/ for each table as it is now.
part of database

// ## Moves and the books

const create_account = db.step(
  "create_account",
  """
    create table account (
      id bigserial primary key,
      name text not null unique,
      role text not null check (role in ('auditor', 'assayer', 'custodian', 'officer', 'admin')),
      token_hash bytea unique);
    insert into account (name, role) values ('admin', 'admin')
    """,
)

const create_vault = db.step(
  "create_vault",
  """
    create table vault (is_only_row boolean primary key check (is_only_row), clock timestamptz not null);
    insert into vault values (true, now())
    """,
)

const close_accounts = db.step(
  "close_accounts",
  """
    alter table account
      add column is_open boolean not null default true,
      add constraint closed_has_no_token check (is_open or token_hash is null)
    """,
)

const create_compartment = db.step(
  "create_compartment",
  """
    create table compartment (
      id bigserial primary key,
      name text not null unique,
      added_at timestamptz not null)
    """,
)

const create_move = db.step(
  "create_move",
  """
    create table bar (
      id bigserial primary key,
      refiner text not null,
      serial text not null,
      unique (serial, refiner));

    create table move (
      id bigserial primary key,
      kind text not null check (kind in ('deposit', 'withdrawal', 'transfer', 'reseal')),
      status text not null default 'pending' check (status in ('pending', 'completed', 'canceled')),
      compartment_id bigint references compartment,
      requested_by bigint not null references account,
      requested_at timestamptz not null,
      ended_at timestamptz,
      canceled_by bigint references account,
      cancel_reason text,
      unique (id, status),
      check ((kind = 'withdrawal') = (compartment_id is null)),
      check ((status = 'pending') = (ended_at is null)));
    create index move_by_status on move (status, id);

    -- move_status follows the move's, so that an index can refuse a second reservation.
    create table move_bar (
      move_id bigint not null,
      move_status text not null default 'pending',
      bar_id bigint not null references bar,
      from_compartment_id bigint references compartment,
      gross_mg bigint not null,
      fineness_ppm bigint not null,
      pure_mg bigint not null check (pure_mg = gross_mg * fineness_ppm / 1000000),
      primary key (move_id, bar_id),
      foreign key (move_id, move_status) references move (id, status) on update cascade);
    create unique index reserved_once on move_bar (bar_id) where move_status = 'pending'
    """,
)

// The comment in this step's SQL is out of date, but can't be edited. Each entry now keeps a
// running total, which is its depositor's balance.
const create_holding = db.step(
  "create_holding",
  """
    alter table move
      add column first_custodian_id bigint references account,
      add column second_custodian_id bigint references account,
      add constraint two_custodians check (
        (status = 'completed') = coalesce(first_custodian_id <> second_custodian_id, false));

    create table confirmation (
      id bigserial primary key,
      move_id bigint not null references move,
      custodian_id bigint not null references account,
      confirmed_at timestamptz not null,
      seals jsonb not null);
    create index confirmation_by_move on confirmation (move_id, id);

    create table seal (
      id bigserial primary key,
      number text not null unique,
      compartment_id bigint not null references compartment,
      move_id bigint not null references move,
      applied_at timestamptz not null,
      unique (move_id, compartment_id));
    create index seal_by_compartment on seal (compartment_id, id);

    -- A stretch of time that a bar spent in one compartment with one set of figures. The present
    -- and the past are both read from here, and no running total is kept anywhere.
    create table holding (
      id bigserial primary key,
      bar_id bigint not null references bar,
      compartment_id bigint not null references compartment,
      gross_mg bigint not null,
      fineness_ppm bigint not null,
      pure_mg bigint not null check (pure_mg = gross_mg * fineness_ppm / 1000000),
      since timestamptz not null,
      until timestamptz check (until >= since),
      begun_by_move bigint references move,
      ended_by_move bigint references move);
    create unique index in_one_place on holding (bar_id) where until is null;
    create index holding_by_bar on holding (bar_id, id);
    create index holding_by_compartment on holding (compartment_id, bar_id)
    """,
)

const create_dispute = db.step(
  "create_dispute",
  """
    create table dispute (
      id bigserial primary key,
      bar_id bigint not null references bar,
      reason text not null,
      raised_by bigint not null references account,
      raised_at timestamptz not null,
      resolution text,
      resolved_by bigint references account,
      resolved_at timestamptz);
    create index dispute_by_bar on dispute (bar_id, id)
    """,
)

const add_withdrawals = db.step(
  "add_withdrawals",
  """
    alter table move
      add column recipient text,
      add column requested_mg bigint,
      add column tolerance_mg bigint,
      add constraint withdrawal_has_a_demand check (
        (kind = 'withdrawal') = coalesce(tolerance_mg between 0 and requested_mg - 1, false))
    """,
)

const create_retest = db.step(
  "create_retest",
  """
    create table retest (
      id bigserial primary key,
      bar_id bigint not null references bar,
      compartment_id bigint not null references compartment,
      assayer_id bigint not null references account,
      tested_at timestamptz not null,
      gross_before_mg bigint not null,
      gross_after_mg bigint not null,
      fineness_before_ppm bigint not null,
      fineness_after_ppm bigint not null,
      pure_before_mg bigint not null,
      pure_after_mg bigint not null,
      change_mg bigint not null generated always as (pure_after_mg - pure_before_mg) stored,
      compartment_before_mg bigint not null,
      compartment_after_mg bigint not null
        generated always as (compartment_before_mg + pure_after_mg - pure_before_mg) stored,
      vault_before_mg bigint not null,
      vault_after_mg bigint not null
        generated always as (vault_before_mg + pure_after_mg - pure_before_mg) stored);
    create index retest_by_bar on retest (bar_id, id);

    alter table holding
      add column begun_by_retest bigint references retest,
      add column ended_by_retest bigint references retest,
      add constraint begun_for_a_reason check (num_nonnulls(begun_by_move, begun_by_retest) = 1),
      add constraint ended_for_a_reason check (
        num_nonnulls(ended_by_move, ended_by_retest) = num_nonnulls(until))
    """,
)

// These are for the rules that compare a move or a retest with its holdings.
const index_holding_by_arrival = db.step(
  "index_holding_by_arrival",
  """
    create index concurrently if not exists holding_by_arrival on holding (begun_by_move)
    where begun_by_move is not null
    """,
)

const index_holding_by_departure = db.step(
  "index_holding_by_departure",
  """
    create index concurrently if not exists holding_by_departure on holding (ended_by_move)
    where ended_by_move is not null
    """,
)

const index_holding_after_retest = db.step(
  "index_holding_after_retest",
  """
    create index concurrently if not exists holding_after_retest on holding (begun_by_retest)
    where begun_by_retest is not null
    """,
)

const index_holding_before_retest = db.step(
  "index_holding_before_retest",
  """
    create index concurrently if not exists holding_before_retest on holding (ended_by_retest)
    where ended_by_retest is not null
    """,
)

// ## The record of tokens and outcomes

// An older build would issue tokens with no record, and count the reports that have been withdrawn.
const create_token_issue = db.step(
  "create_token_issue",
  """
    create table token_issue (
      id bigserial primary key,
      account_id bigint not null references account,
      issued_at timestamptz not null);
    create index token_issue_by_account on token_issue (account_id, id);
    alter table account add column token_id bigint references token_issue
    """,
).block_rollback()

const add_report_token = db.step(
  "add_report_token",
  "alter table confirmation add column token_id bigint references token_issue",
)

const add_report_outcome =
  db.step("add_report_outcome", "alter table confirmation add column outcome text")

// ## Depositors

// House has always existed.
const create_depositor = db.step(
  "create_depositor",
  """
    create table depositor (
      id bigserial primary key,
      name text not null unique,
      added_at timestamptz not null);
    insert into depositor (name, added_at) values ('House', '-infinity')
    """,
)

// All the gold from before there were owners is House's, but a new row has to name its own. An
// older build would offer one depositor's bars to another.
const add_holding_owner = db.step(
  "add_holding_owner",
  """
    alter table holding add column owner_id bigint not null default 1 references depositor;
    alter table holding alter column owner_id drop default
    """,
).block_rollback()

const add_retest_owner = db.step(
  "add_retest_owner",
  """
    alter table retest add column owner_id bigint not null default 1 references depositor;
    alter table retest alter column owner_id drop default
    """,
)

// The rules refuse an update of a move, so the old ones get their owner as the column is added.
const add_move_owner = db.step(
  "add_move_owner",
  """
    alter table move add column owner_id bigint references depositor
      generated always as (case when kind in ('deposit', 'withdrawal') then 1 end) stored;
    alter table move
      alter column owner_id drop expression,
      add constraint move_has_an_owner check ((kind in ('transfer', 'reseal')) = (owner_id is null))
    """,
)

const index_holding_by_owner = db.step(
  "index_holding_by_owner",
  "create index concurrently if not exists holding_by_owner on holding (owner_id, bar_id)",
)

// A handover names no compartment, and has a demand only if it's by amount.
const add_handovers = db.step(
  "add_handovers",
  """
    alter table move
      add column new_owner_id bigint references depositor,
      add constraint handover_has_two_owners check (case when kind = 'handover'
        then coalesce(new_owner_id <> owner_id, false) else new_owner_id is null end),
      drop constraint move_kind_check,
      add constraint move_kind_check check (
        kind in ('deposit', 'withdrawal', 'transfer', 'reseal', 'handover')),
      drop constraint move_check,
      add constraint move_check check (
        (kind in ('withdrawal', 'handover')) = (compartment_id is null)),
      drop constraint withdrawal_has_a_demand,
      add constraint withdrawal_has_a_demand check (
        (kind = 'withdrawal' or (kind = 'handover' and num_nonnulls(requested_mg, tolerance_mg) > 0))
          = coalesce(tolerance_mg between 0 and requested_mg - 1, false))
    """,
)

const create_entry = db.step(
  "create_entry",
  """
    create table entry (
      id bigserial primary key,
      owner_id bigint not null references depositor,
      at timestamptz not null,
      kind text not null,
      move_id bigint references move,
      retest_id bigint unique references retest,
      change_mg bigint not null,
      balance_mg bigint not null,
      unique (move_id, owner_id),
      constraint entry_has_one_cause check (num_nonnulls(move_id, retest_id) = 1));
    create index entry_by_owner on entry (owner_id, at, id)
    """,
)

// This enters an older database's history, which is all House's. Changes share a time if the clock
// was set back, so their order is worked out. Seals' ids give the moves' order, and holdings' ids
// say which deposit a retest follows. From then until the next deposit, each withdrawal lowers the
// net gold that moves have brought in, and a retest's vault total says how much that was.
const fill_entries = db.step(
  "fill_entries",
  """
    with change as (
      select kind, id as move_id, null::bigint as retest_id, ended_at as at,
        (select coalesce(sum(pure_mg), 0) from move_bar where move_id = move.id)
          * case kind when 'deposit' then 1 else -1 end as change_mg,
        (select id from holding where begun_by_move = move.id order by bar_id limit 1) as holding_id,
        (select id from seal where move_id = move.id order by compartment_id limit 1) as seal_id,
        null::bigint as vault_after_mg
      from move where status = 'completed' and kind in ('deposit', 'withdrawal')
      union all
      select 'retest', null, retest.id, tested_at, change_mg, holding.id, null, vault_after_mg
      from retest join holding on begun_by_retest = retest.id),
    placed as (
      select *,
        count(*) filter (where kind = 'deposit') over (order by seal_id) as deposits,
        sum(change_mg) over (order by seal_id) as moved_mg
      from change where kind <> 'retest'
      union all
      select * from (
        select *,
          count(*) filter (where kind = 'deposit') over by_holding,
          vault_after_mg - sum(change_mg) filter (where kind = 'retest') over by_holding
        from change window by_holding as (order by holding_id)) among_deposits
      where kind = 'retest')
    insert into entry (owner_id, at, kind, move_id, retest_id, change_mg, balance_mg)
    select 1, at, kind, move_id, retest_id, change_mg, sum(change_mg) over in_order
    from placed window in_order as (order by at, deposits, moved_mg desc, seal_id, retest_id)
    order by at, deposits, moved_mg desc, seal_id, retest_id
    """,
)

// ## Corrections

// An older build would show a corrected stamp on the dates before its correction.
const create_correction = db.step(
  "create_correction",
  """
    create table correction (
      id bigserial primary key,
      bar_id bigint not null references bar,
      old_refiner text not null,
      old_serial text not null,
      refiner text not null,
      serial text not null,
      reason text not null,
      corrected_by bigint not null references account,
      corrected_at timestamptz not null,
      last_move_id bigint not null references move,
      constraint correction_has_a_new_stamp check ((refiner, serial) <> (old_refiner, old_serial)));
    create index correction_by_bar on correction (bar_id, id);
    alter table bar add column correction_id bigint references correction
    """,
).block_rollback()

const index_correction_by_old_stamp = db.step(
  "index_correction_by_old_stamp",
  """
    create index concurrently if not exists correction_by_old_stamp
    on correction (old_serial, old_refiner)
    """,
)

// An older build would find two bars by a stamp that one has taken from the other.
const add_bar_displaced_by = db.step(
  "add_bar_displaced_by",
  """
    alter table bar
      add column displaced_by bigint references correction,
      drop constraint bar_serial_refiner_key;
    create unique index bar_serial_refiner_key on bar (serial, refiner) where displaced_by is null
    """,
).block_rollback()

// ## Retests that withdraw reports

// An older build would count the reports that a retest has withdrawn.
const add_retest_last_report = db.step(
  "add_retest_last_report",
  """
    create function last_report_id() returns bigint
    language sql set search_path from current as 'select max(id) from confirmation';
    alter table retest add column last_report_id bigint references confirmation;
    alter table retest alter column last_report_id set default last_report_id()
    """,
).block_rollback()

// ## Statistics

// With no statistics for `displaced_by`, Postgres supposes that nearly every bar is displaced, and
// reads them all to list one compartment's. It analyzes a new table by itself.
const analyze_bar_displaced_by = db.step(
  "analyze_bar_displaced_by",
  """
    do $$ begin
      if (select reltuples from pg_class where oid = 'bar'::regclass) > 0 then
        analyze bar (displaced_by);
      end if;
    end $$
    """,
)
