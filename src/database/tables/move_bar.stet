// One of a move's bars. It's reserved while that move is pending.
//
// Columns:
//   move_id              bigint not null references move
//   move_status          text not null references move  -- It follows the move's status.
//   bar_id               bigint not null references bar
//   from_compartment_id  bigint references compartment  -- Null in a deposit.
//   gross_mg             bigint not null
//   fineness_ppm         bigint not null
//   pure_mg              bigint not null
//
// Constraints:
//   move_bar_check  -- The pure content is the weight times the fineness, rounded down.
//   reserved_once   -- A bar is in at most one pending move.
part of database

const move_bar_is_kept = db_rules.on_delete("move_bar_is_kept", "move_bar", "false")

// While its move is pending, it can take that move's new status, or a retest's figures.
const move_bar_is_final = db_rules.on_update(
  "move_bar_is_final",
  "move_bar",
  """
    old.move_status = 'pending'
      and (new.move_id, new.bar_id, new.from_compartment_id)
        is not distinct from (old.move_id, old.bar_id, old.from_compartment_id)
      and ((new.gross_mg, new.fineness_ppm) = (old.gross_mg, old.fineness_ppm)
        or (new.move_status = 'pending' and new.from_compartment_id is not null))
    """,
)

// Only the transaction that adds a move can give it bars, so custodians confirm what they were
// shown. A pending move's row is never updated, so its xmin is that transaction, as long as it
// wasn't added inside a savepoint. It's a plain trigger because a db_rule can't ask which
// transaction is running.
const bars_come_in_the_same_transaction = db.step(
  "bars_come_in_the_same_transaction",
  """
    create function bars_come_in_the_same_transaction() returns trigger
    language plpgsql set search_path from current as $$
    begin
      if exists (
        select 1 from move where id = any(array(select distinct move_id from added))
          and not (status = 'pending' and xmin = pg_current_xact_id()::xid))
      then
        raise check_violation using constraint = 'bars_come_in_the_same_transaction';
      end if;
      return null;
    end $$;

    create trigger bars_come_in_the_same_transaction after insert on move_bar
      referencing new table as added
      for each statement execute function bars_come_in_the_same_transaction()
    """,
)

// A pending move lists each bar where it is, with the figures that it has. So a withdrawal's
// tolerance is judged by the books. A withdrawal or a handover lists only its owner's bars, and a
// deposit only bars that aren't in the vault.
//
// Triggers call this at the commit that adds a move or a retest, or changes the figures in a move.
// The step that added those is in retired.stet, since it also has this function's first version.
const reserved_bars_are_as_held = db.step(
  "reserved_bars_are_the_owners",
  """
    create or replace function reserved_bars_are_as_held() returns trigger
    language plpgsql set search_path from current set enable_seqscan = off set jit = off as $$
    declare
      checked move;
    begin
      if tg_table_name = 'move' then
        select * into checked from move where id = new.id;
      else
        select * into checked from move where id = (
          select move_id from move_bar where bar_id = new.bar_id and move_status = 'pending');
      end if;

      if exists (
        select 1 from move_bar line left join lateral (
          select * from holding where bar_id = line.bar_id and until is null limit 1) held on true
        where line.move_id = checked.id and case checked.kind
          when 'reseal' then true
          when 'deposit' then held.id is not null or line.from_compartment_id is not null
          else (held.compartment_id, held.gross_mg, held.fineness_ppm)
              is distinct from (line.from_compartment_id, line.gross_mg, line.fineness_ppm)
            or held.compartment_id = checked.compartment_id
            or held.owner_id <> checked.owner_id
        end)
      then
        raise check_violation using constraint = 'reserved_bars_are_as_held';
      end if;
      return null;
    end $$
    """,
)
