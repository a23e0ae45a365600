// A bank whose gold the vault keeps. Depositor 1 is House, which has always existed.
//
// Columns:
//   id        bigint not null
//   name      text not null
//   added_at  timestamptz not null
//
// Constraints:
//   depositor_name_key  -- No two have the same name.
part of database

const depositor_is_kept = db_rules.on_delete("depositor_is_kept", "depositor", "false")
const depositor_is_final = db_rules.on_update("depositor_is_final", "depositor", "false")

const depositor_is_added_now = db_rules.on_insert(
  "depositor_is_added_now",
  "depositor",
  "new.added_at = (select clock from vault where clock >= now())",
)
