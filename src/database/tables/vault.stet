// The vault's one row. Every write locks it, and brings its clock up to date. The rules whose names
// end in _now date each change by that clock, so nothing can be written into the past.
//
// Columns:
//   is_only_row  boolean not null
//   clock        timestamptz not null
//
// Constraints:
//   vault_is_only_row_check  -- The key is true, so there is no second row.
part of database

const vault_is_kept = db_rules.on_delete("vault_is_kept", "vault", "false")

const clock_never_runs_backward =
  db_rules.on_update("clock_never_runs_backward", "vault", "new.clock >= old.clock")

const clock_never_runs_ahead = db_rules.on_update(
  "clock_never_runs_ahead",
  "vault",
  "new.clock <= greatest(old.clock, now(), clock_timestamp())",
)
