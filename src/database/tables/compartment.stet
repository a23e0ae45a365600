// A place where bars are stacked. The seal that's on it is its latest row in `seal`.
//
// Columns:
//   id        bigint not null
//   name      text not null
//   added_at  timestamptz not null
//
// Constraints:
//   compartment_name_key  -- No two have the same name.
part of database

const compartment_is_kept = db_rules.on_delete("compartment_is_kept", "compartment", "false")
const compartment_is_final = db_rules.on_update("compartment_is_final", "compartment", "false")

const compartment_is_added_now = db_rules.on_insert(
  "compartment_is_added_now",
  "compartment",
  "new.added_at = (select clock from vault where clock >= now())",
)
