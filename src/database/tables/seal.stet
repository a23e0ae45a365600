// A seal that a completed move put on a compartment. move.stet has the rules on which seals those
// are.
//
// Columns:
//   id              bigint not null
//   number          text not null
//   compartment_id  bigint not null references compartment
//   move_id         bigint not null references move
//   applied_at      timestamptz not null
//
// Constraints:
//   seal_move_id_compartment_id_key  -- A move seals a compartment once.
//   seal_number_key                  -- No number is used twice.
part of database

const seal_is_kept = db_rules.on_delete("seal_is_kept", "seal", "false")
const seal_is_final = db_rules.on_update("seal_is_final", "seal", "false")

const seal_follows_a_move = db_rules.on_insert(
  "seal_follows_a_move",
  "seal",
  """
    exists (select 1 from move
      where id = new.move_id and status = 'completed' and ended_at = new.applied_at)
    """,
)

const new_seal_is_the_latest = db_rules.on_insert(
  "new_seal_is_the_latest",
  "seal",
  "not exists (select 1 from seal where compartment_id = new.compartment_id and id > new.id)",
)
