// A bar that a deposit has named, with its present stamp. One that only canceled deposits have
// named is displaced when a correction gives its stamp to another. Its row stays for those deposits
// to show.
//
// Columns:
//   id             bigint not null
//   refiner        text not null
//   serial         text not null
//   correction_id  bigint references correction  -- The one that gave it this stamp.
//   displaced_by   bigint references correction
//
// Constraints:
//   bar_serial_refiner_key  -- No two have the same stamp, leaving out those that are displaced.
part of database

const bar_is_kept = db_rules.on_delete("bar_is_kept", "bar", "false")

// Each change to a bar is a new correction of it, or its displacement by another's. With
// correction_fits_its_bar, that means that no correction can give a false old stamp, which is what
// past dates are read from.
const bar_changes_only_by_correction_2 = db_rules.on_update(
  "bar_changes_only_by_correction_2",
  "bar",
  """
    new.id = old.id and old.displaced_by is null and case when new.displaced_by is null then
      new.correction_id > coalesce(old.correction_id, 0)
        and exists (select 1 from correction
          where id = new.correction_id and bar_id = new.id
            and (old_refiner, old_serial, refiner, serial)
              = (old.refiner, old.serial, new.refiner, new.serial))
    else
      (new.refiner, new.serial) = (old.refiner, old.serial) and new.correction_id is null
        and exists (select 1 from correction
          where id = new.displaced_by and (refiner, serial) = (new.refiner, new.serial))
    end
    """,
)

// A displaced bar has never arrived and is in no pending deposit, so the unique stamp covers every
// bar that has or is.
const displaced_bar_never_arrives = db.step(
  "displaced_bar_never_arrives",
  """
    create function displaced_bar_never_arrives() returns trigger
    language plpgsql set search_path from current set enable_seqscan = off set jit = off as $$
    declare
      is_broken boolean;
    begin
      if tg_table_name = 'move' then
        is_broken = exists (select 1 from move_bar
          where move_id = new.id and (select displaced_by from bar where id = bar_id) is not null);
      else
        is_broken = exists (select 1 from holding where bar_id = new.id)
          or exists (select 1 from move_bar where bar_id = new.id and move_status = 'pending');
      end if;

      if is_broken then
        raise check_violation using constraint = 'displaced_bar_never_arrives';
      end if;
      return null;
    end $$;

    create constraint trigger displaced_bar_never_arrives after insert on move
      initially deferred for each row when (new.kind = 'deposit')
      execute function displaced_bar_never_arrives();
    create constraint trigger displaced_bar_never_arrives after update on bar
      initially deferred for each row when (new.displaced_by is not null)
      execute function displaced_bar_never_arrives()
    """,
)
