// Rules that are no longer in force. Their steps have run, so they have to stay as they are.
part of database

// These were replaced by the rules that compare all of a move's or a retest's holdings at once.
const bar_arrives_for_a_reason = db_rules.on_insert(
  "bar_arrives_for_a_reason",
  "holding",
  """
    exists (select 1 from move join move_bar on move_bar.move_id = move.id
      where move.id = new.begun_by_move and move.status = 'completed'
        and move.ended_at = new.since and move.compartment_id = new.compartment_id
        and move_bar.bar_id = new.bar_id and move_bar.pure_mg = new.pure_mg)
    or exists (select 1 from retest
      where id = new.begun_by_retest and tested_at = new.since and bar_id = new.bar_id
        and compartment_id = new.compartment_id and pure_after_mg = new.pure_mg)
    """,
)

const bar_leaves_for_a_reason = db_rules.on_update(
  "bar_leaves_for_a_reason",
  "holding",
  """
    exists (select 1 from move join move_bar on move_bar.move_id = move.id
      where move.id = new.ended_by_move and move.status = 'completed'
        and move.ended_at = new.until and move_bar.from_compartment_id = new.compartment_id
        and move_bar.bar_id = new.bar_id and move_bar.pure_mg = new.pure_mg)
    or exists (select 1 from retest
      where id = new.ended_by_retest and tested_at = new.until and bar_id = new.bar_id
        and pure_before_mg = new.pure_mg)
    """,
)

// This went by the time, so it let in any transaction that began before the request. It was
// replaced by bars_come_in_the_same_transaction.
const bars_come_with_the_request = db_rules.on_insert(
  "bars_come_with_the_request",
  "move_bar",
  "exists (select 1 from move where id = new.move_id and requested_at >= now())",
)

// These three didn't allow for a handover, whose bars stay where they are and which opens nothing.
// The rules of the same names that end in _2 say the same of every other move.
const bars_arrive_with_their_move = db_rules.always(
  "bars_arrive_with_their_move",
  "move",
  """
    array(select row(bar_id, compartment_id, gross_mg, fineness_ppm, since)
      from holding where begun_by_move = move.id order by bar_id)
    = case when status = 'completed' and kind <> 'withdrawal' then
      array(select row(bar_id, move.compartment_id, gross_mg, fineness_ppm, move.ended_at)
        from move_bar where move_id = move.id order by bar_id)
      else array[]::record[] end
    """,
)

const move_seals_what_it_opens = db_rules.always(
  "move_seals_what_it_opens",
  "move",
  """
    array(select compartment_id from seal where move_id = move.id order by compartment_id)
    = case when status = 'completed' then
      array(select distinct door from unnest(
          array(select from_compartment_id from move_bar where move_id = move.id)
            || move.compartment_id) door
        where door is not null order by door)
      else array[]::bigint[] end
    """,
)

const seals_are_as_reported = db_rules.on_update(
  "seals_are_as_reported",
  "move",
  """
    new.status <> 'completed' or (
      select jsonb_agg(jsonb_strip_nulls(jsonb_build_object(
        'compartment_id', seal.compartment_id,
        'old_seal', (select broken.number from seal broken
          where broken.compartment_id = seal.compartment_id and broken.id < seal.id
          order by broken.id desc limit 1),
        'new_seal', seal.number)) order by seal.compartment_id)
      from seal where move_id = new.id)
    = all (array[
      (select seals from confirmation
        where move_id = new.id and custodian_id = new.first_custodian_id order by id desc limit 1),
      (select seals from confirmation
        where move_id = new.id and custodian_id = new.second_custodian_id order by id desc limit 1)])
    """,
)

// This step's function didn't look at owners, and has been replaced by the one in
// tables/move_bar.stet. Its three triggers are still in force, and call that one.
const first_reserved_bars_are_as_held = db.step(
  "reserved_bars_are_as_held",
  """
    create function reserved_bars_are_as_held() returns trigger
    language plpgsql set search_path from current set enable_seqscan = off set jit = off as $$
    declare
      checked move;
    begin
      if tg_table_name = 'move' then
        select * into checked from move where id = new.id;
      else
        select * into checked from move where id = (
          select move_id from move_bar where bar_id = new.bar_id and move_status = 'pending');
      end if;

      if exists (
        select 1 from move_bar line left join lateral (
          select * from holding where bar_id = line.bar_id and until is null limit 1) held on true
        where line.move_id = checked.id and case checked.kind
          when 'reseal' then true
          when 'deposit' then held.id is not null or line.from_compartment_id is not null
          else (held.compartment_id, held.gross_mg, held.fineness_ppm)
              is distinct from (line.from_compartment_id, line.gross_mg, line.fineness_ppm)
            or held.compartment_id = checked.compartment_id
        end)
      then
        raise check_violation using constraint = 'reserved_bars_are_as_held';
      end if;
      return null;
    end $$;

    create constraint trigger reserved_bars_are_as_held after insert on move
      initially deferred for each row execute function reserved_bars_are_as_held();
    create constraint trigger reserved_bars_are_as_held after insert on retest
      initially deferred for each row execute function reserved_bars_are_as_held();
    create constraint trigger reserved_bars_are_as_held after update on move_bar
      initially deferred for each row
      when ((new.gross_mg, new.fineness_ppm) <> (old.gross_mg, old.fineness_ppm))
      execute function reserved_bars_are_as_held()
    """,
)

// The first of these allowed no correction, and the second let none displace a bar. They were
// replaced by bar_changes_only_by_correction_2.
const bar_is_final = db_rules.on_update("bar_is_final", "bar", "false")

const bar_changes_only_by_correction = db_rules.on_update(
  "bar_changes_only_by_correction",
  "bar",
  """
    new.id = old.id and new.correction_id > coalesce(old.correction_id, 0)
      and exists (select 1 from correction
        where id = new.correction_id and bar_id = new.id
          and (old_refiner, old_serial, refiner, serial)
            = (old.refiner, old.serial, new.refiner, new.serial))
    """,
)
