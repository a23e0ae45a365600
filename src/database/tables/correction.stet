// An officer's change to a bar's stamp. `last_move_id` is the latest move that had been requested,
// which says what came first even if their times are the same.
//
// Columns:
//   id            bigint not null
//   bar_id        bigint not null references bar
//   old_refiner   text not null
//   old_serial    text not null
//   refiner       text not null
//   serial        text not null
//   reason        text not null
//   corrected_by  bigint not null references account
//   corrected_at  timestamptz not null
//   last_move_id  bigint not null references move
//
// Constraints:
//   correction_has_a_new_stamp  -- The new stamp isn't the old one.
part of database

const correction_is_kept = db_rules.on_delete("correction_is_kept", "correction", "false")
const correction_is_final = db_rules.on_update("correction_is_final", "correction", "false")

const correction_is_made_now = db_rules.on_insert(
  "correction_is_made_now",
  "correction",
  """
    new.corrected_at = (select clock from vault where clock >= now())
      and new.last_move_id = (select max(id) from move)
    """,
)

const only_officers_correct = db_rules.on_insert(
  "only_officers_correct",
  "correction",
  "exists (select 1 from account where id = new.corrected_by and role = 'officer')",
)

// A correction changes its bar, which is in the vault and in no pending move.
const correction_fits_its_bar = db.step(
  "correction_fits_its_bar",
  """
    create function correction_fits_its_bar() returns trigger
    language plpgsql set search_path from current set enable_seqscan = off set jit = off as $$
    begin
      if not exists (select 1 from bar where id = new.bar_id and correction_id = new.id) then
        raise check_violation using constraint = 'correction_takes_effect';
      end if;

      if not exists (select 1 from holding where bar_id = new.bar_id and until is null)
        or exists (select 1 from move_bar where bar_id = new.bar_id and move_status = 'pending')
      then
        raise check_violation using constraint = 'corrected_bar_is_held_and_free';
      end if;
      return null;
    end $$;

    create constraint trigger correction_fits_its_bar after insert on correction
      initially deferred for each row execute function correction_fits_its_bar()
    """,
)

// Custodians find a bar by what's stamped on it. So no bar takes a stamp that may really be on a
// disputed bar in the vault, or on another depositor's.
const stamp_misleads_nobody = db.step(
  "stamp_misleads_nobody",
  """
    create function stamp_misleads_nobody() returns trigger
    language plpgsql set search_path from current set enable_seqscan = off set jit = off as $$
    begin
      if exists (
        select 1 from correction earlier
          join holding other on other.bar_id = earlier.bar_id and other.until is null
          join holding own on own.bar_id = new.bar_id and own.until is null
        where (earlier.old_serial, earlier.old_refiner) = (new.serial, new.refiner)
          and other.bar_id <> own.bar_id
          and (other.owner_id <> own.owner_id
            or exists (select 1 from dispute where bar_id = other.bar_id and resolved_at is null)))
      then
        raise check_violation using constraint = 'stamp_misleads_nobody';
      end if;
      return null;
    end $$;

    create constraint trigger stamp_misleads_nobody after insert on correction
      initially deferred for each row execute function stamp_misleads_nobody()
    """,
)
