// A deposit, withdrawal, transfer, handover or reseal. Its bars are in `move_bar`, and
// move_bar.stet, bar.stet and dispute.stet have more rules on which bars those may be.
//
// Columns:
//   id                   bigint not null
//   kind                 text not null
//   status               text not null
//   compartment_id       bigint references compartment  -- Where its bars go, or what's resealed.
//   requested_by         bigint not null references account
//   requested_at         timestamptz not null
//   ended_at             timestamptz
//   canceled_by          bigint references account
//   cancel_reason        text
//   first_custodian_id   bigint references account
//   second_custodian_id  bigint references account
//   recipient            text
//   requested_mg         bigint
//   tolerance_mg         bigint
//   owner_id             bigint references depositor
//   new_owner_id         bigint references depositor
//
// Constraints:
//   handover_has_two_owners  -- Just a handover has a new owner, who isn't its owner.
//   move_check               -- Just a withdrawal or a handover has no compartment.
//   move_check1              -- Just a pending move has no `ended_at`.
//   move_has_an_owner        -- Just a transfer or a reseal has no owner.
//   move_id_status_key       -- This lets `move_bar` refer to the status.
//   move_kind_check          -- The kind is one of those five.
//   move_status_check        -- The status is pending, completed or canceled.
//   two_custodians           -- Just a completed move has two different custodians.
//   withdrawal_has_a_demand  -- Just a move for an amount has that, and a smaller tolerance.
part of database

// ## A move is requested, and ends once

const move_is_kept = db_rules.on_delete("move_is_kept", "move", "false")

const only_officers_request = db_rules.on_insert(
  "only_officers_request",
  "move",
  "exists (select 1 from account where id = new.requested_by and role = 'officer')",
)

const move_is_requested_now = db_rules.on_insert(
  "move_is_requested_now",
  "move",
  "new.requested_at = (select clock from vault where clock >= now())",
)

// Otherwise a move could be added already completed, and skip the rules about its update.
const move_starts_pending =
  db_rules.on_insert("move_starts_pending", "move", "new.status = 'pending'")

const request_is_final = db_rules.on_update(
  "request_is_final",
  "move",
  """
    (new.id, new.kind, new.compartment_id, new.recipient, new.requested_mg, new.tolerance_mg,
      new.requested_by, new.requested_at)
    is not distinct from
    (old.id, old.kind, old.compartment_id, old.recipient, old.requested_mg, old.tolerance_mg,
      old.requested_by, old.requested_at)
    """,
)

const move_keeps_its_owners = db_rules.on_update(
  "move_keeps_its_owners",
  "move",
  "(new.owner_id, new.new_owner_id) is not distinct from (old.owner_id, old.new_owner_id)",
)

const move_ends_now = db_rules.on_update(
  "move_ends_now",
  "move",
  "new.ended_at = (select clock from vault where clock >= now())",
)

const ended_move_is_final =
  db_rules.on_update("ended_move_is_final", "move", "old.status = 'pending'")

// ## What's offered for an amount

const withdrawal_within_tolerance = db_rules.always(
  "withdrawal_within_tolerance",
  "move",
  """
    kind <> 'withdrawal' or status = 'canceled' or tolerance_mg >= abs(requested_mg
      - (select coalesce(sum(pure_mg), 0) from move_bar where move_id = move.id))
    """,
)

const handover_within_tolerance = db_rules.always(
  "handover_within_tolerance",
  "move",
  """
    kind <> 'handover' or requested_mg is null or status = 'canceled'
      or tolerance_mg >= abs(requested_mg
        - (select coalesce(sum(pure_mg), 0) from move_bar where move_id = move.id))
    """,
)

// A move for an amount isn't requested with a bar that holds no gold, or left pending by a retest
// that finds one. An older database may have such a move already, so a retest only answers for its
// own bar. An older build couldn't read the reason that a move is canceled with.
const offered_bars_hold_gold = db.step(
  "offered_bars_hold_gold",
  """
    create function offered_bars_hold_gold() returns trigger
    language plpgsql set search_path from current set enable_seqscan = off set jit = off as $$
    declare
      is_broken boolean;
    begin
      if tg_table_name = 'move' then
        is_broken = exists (select 1 from move_bar where move_id = new.id and pure_mg = 0);
      else
        is_broken = exists (select 1 from move_bar join move on move.id = move_id
          where bar_id = new.bar_id and move_status = 'pending' and requested_mg is not null);
      end if;

      if is_broken then
        raise check_violation using constraint = 'offered_bars_hold_gold';
      end if;
      return null;
    end $$;

    create constraint trigger offered_bars_hold_gold after insert on move
      initially deferred for each row when (new.requested_mg is not null)
      execute function offered_bars_hold_gold();
    create constraint trigger offered_bars_hold_gold after insert on retest
      initially deferred for each row when (new.pure_after_mg = 0)
      execute function offered_bars_hold_gold()
    """,
).block_rollback()

// ## The two reports that complete it

const custodians_agreed = db_rules.always(
  "custodians_agreed",
  "move",
  """
    status <> 'completed' or exists (
      select 1 from confirmation one join confirmation other on other.move_id = one.move_id
      where one.move_id = move.id and one.custodian_id = move.first_custodian_id
        and other.custodian_id = move.second_custodian_id and one.seals = other.seals)
    """,
)

const custodians_accounts_are_open = db_rules.on_update(
  "custodians_accounts_are_open",
  "move",
  """
    not exists (select 1 from account
      where id in (new.first_custodian_id, new.second_custodian_id) and not is_open)
    """,
)

const custodians_hold_their_tokens = db_rules.on_update(
  "custodians_hold_their_tokens",
  "move",
  """
    not exists (select 1 from account
      where id in (new.first_custodian_id, new.second_custodian_id)
        and token_id is distinct from (select report.token_id from confirmation report
          where report.move_id = new.id and report.custodian_id = account.id
          order by report.id desc limit 1))
    """,
)

// A warning about a seal never counts, even if that seal later comes on record.
const warning_completes_nothing = db_rules.on_update(
  "warning_completes_nothing",
  "move",
  """
    not exists (select 1 from account
      where id in (new.first_custodian_id, new.second_custodian_id)
        and 'wrong_old_seal' = (select report.outcome from confirmation report
          where report.move_id = new.id and report.custodian_id = account.id
          order by report.id desc limit 1))
    """,
)

// Both of a move's reports were made since its bars' figures last changed. retest.stet explains
// `last_report_id`.
const reports_follow_the_figures = db.step(
  "reports_follow_the_figures",
  """
    create function reports_follow_the_figures() returns trigger
    language plpgsql set search_path from current set enable_seqscan = off set jit = off as $$
    declare
      report confirmation;
    begin
      select * into report from (
        select distinct on (custodian_id) * from confirmation
        where move_id = new.id and custodian_id in (new.first_custodian_id, new.second_custodian_id)
        order by custodian_id, id desc) latest
      order by id limit 1;

      if exists (
        select 1 from move_bar join retest using (bar_id)
        where move_id = new.id
          and (gross_after_mg, fineness_after_ppm) <> (gross_before_mg, fineness_before_ppm)
          and coalesce(last_report_id >= report.id, tested_at > report.confirmed_at))
      then
        raise check_violation using constraint = 'reports_follow_the_figures';
      end if;
      return null;
    end $$;

    create constraint trigger reports_follow_the_figures after update on move
      initially deferred for each row when (new.status = 'completed')
      execute function reports_follow_the_figures()
    """,
)

// ## What completing it changes

// It puts a seal on each compartment that it opens. Both custodians' latest reports list just those
// seals, each with the one that it replaces.
const move_seals_what_it_opens_2 = db_rules.always(
  "move_seals_what_it_opens_2",
  "move",
  """
    array(select compartment_id from seal where move_id = move.id order by compartment_id)
    = case when status = 'completed' and kind <> 'handover' then
      array(select distinct door from unnest(
          array(select from_compartment_id from move_bar where move_id = move.id)
            || move.compartment_id) door
        where door is not null order by door)
      else array[]::bigint[] end
    """,
)

const seals_are_as_reported_2 = db_rules.on_update(
  "seals_are_as_reported_2",
  "move",
  """
    new.status <> 'completed' or (
      select coalesce(jsonb_agg(jsonb_strip_nulls(jsonb_build_object(
        'compartment_id', seal.compartment_id,
        'old_seal', (select broken.number from seal broken
          where broken.compartment_id = seal.compartment_id and broken.id < seal.id
          order by broken.id desc limit 1),
        'new_seal', seal.number)) order by seal.compartment_id), '[]')
      from seal where move_id = new.id)
    = all (array[
      (select seals from confirmation
        where move_id = new.id and custodian_id = new.first_custodian_id order by id desc limit 1),
      (select seals from confirmation
        where move_id = new.id and custodian_id = new.second_custodian_id order by id desc limit 1)])
    """,
)

// Its holdings are exactly what it says, with none missing and none to spare. Its bars are compared
// all at once, which is quicker than one at a time.
const bars_arrive_with_their_move_2 = db_rules.always(
  "bars_arrive_with_their_move_2",
  "move",
  """
    array(select row(bar_id, compartment_id, gross_mg, fineness_ppm, since)
      from holding where begun_by_move = move.id order by bar_id)
    = case when status = 'completed' and kind <> 'withdrawal' then
      array(select row(bar_id, coalesce(move.compartment_id, from_compartment_id),
          gross_mg, fineness_ppm, move.ended_at)
        from move_bar where move_id = move.id order by bar_id)
      else array[]::record[] end
    """,
)

const bars_leave_with_their_move = db_rules.always(
  "bars_leave_with_their_move",
  "move",
  """
    array(select row(bar_id, compartment_id, gross_mg, fineness_ppm, until)
      from holding where ended_by_move = move.id order by bar_id)
    = case when status = 'completed' and kind <> 'deposit' then
      array(select row(bar_id, from_compartment_id, gross_mg, fineness_ppm, move.ended_at)
        from move_bar where move_id = move.id order by bar_id)
      else array[]::record[] end
    """,
)

// A bar only gets an owner, or loses one, by a completed move in that depositor's name. The two
// rules above stop a move from gaining holdings later, so this is checked just once.
const owners_are_as_the_move_says = db_rules.on_update(
  "owners_are_as_the_move_says",
  "move",
  """
    case when new.owner_id is null then
      array(select row(bar_id, owner_id) from holding where begun_by_move = new.id order by bar_id)
      = array(select row(bar_id, owner_id) from holding where ended_by_move = new.id order by bar_id)
    else
      new.owner_id = all (array(select owner_id from holding where ended_by_move = new.id))
      and coalesce(new.new_owner_id, new.owner_id)
        = all (array(select owner_id from holding where begun_by_move = new.id))
    end
    """,
)

const move_has_its_entries = db_rules.on_update(
  "move_has_its_entries",
  "move",
  """
    new.status <> 'completed' or num_nonnulls(new.owner_id, new.new_owner_id)
      = (select count(*) from entry where move_id = new.id)
    """,
)
