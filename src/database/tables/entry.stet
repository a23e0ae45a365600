// A line of a depositor's statement. Every completed move in a depositor's name has one for each of
// its owners, and so has every retest. Their order is by `at`, and then `id`.
//
// Columns:
//   id          bigint not null
//   owner_id    bigint not null references depositor
//   at          timestamptz not null
//   kind        text not null
//   move_id     bigint references move
//   retest_id   bigint references retest
//   change_mg   bigint not null
//   balance_mg  bigint not null  -- The depositor's running total, after this change.
//
// Constraints:
//   entry_has_one_cause         -- It's for either a move or a retest.
//   entry_move_id_owner_id_key  -- A move has at most one for each depositor.
//   entry_retest_id_key         -- A retest has at most one.
part of database

const entry_is_kept = db_rules.on_delete("entry_is_kept", "entry", "false")
const entry_is_final = db_rules.on_update("entry_is_final", "entry", "false")

const entry_is_as_it_happened = db_rules.on_insert(
  "entry_is_as_it_happened",
  "entry",
  """
    exists (select 1 from move
      where id = new.move_id and status = 'completed' and kind = new.kind and ended_at = new.at
        and new.owner_id in (move.owner_id, move.new_owner_id)
        and new.change_mg = (select sum(pure_mg) from move_bar where move_id = move.id)
          * case when kind = 'deposit' or new.owner_id = move.new_owner_id then 1 else -1 end)
    or exists (select 1 from retest
      where id = new.retest_id and new.kind = 'retest' and tested_at = new.at
        and owner_id = new.owner_id and change_mg = new.change_mg)
    """,
)

const entry_follows_the_last = db_rules.on_insert(
  "entry_follows_the_last",
  "entry",
  """
    new.id = (select id from entry where owner_id = new.owner_id order by at desc, id desc limit 1)
      and new.balance_mg = new.change_mg + coalesce((select balance_mg from entry
        where owner_id = new.owner_id order by at desc, id desc offset 1 limit 1), 0)
    """,
)
