// A stretch of time that a bar spent in one compartment, with one owner and one set of figures. The
// present and the past books are both read from here. The rules in move.stet and retest.stet make
// the holdings exactly what the completed moves and the retests say, with their dates.
//
// Columns:
//   id               bigint not null
//   bar_id           bigint not null references bar
//   compartment_id   bigint not null references compartment
//   gross_mg         bigint not null
//   fineness_ppm     bigint not null
//   pure_mg          bigint not null
//   since            timestamptz not null
//   until            timestamptz  -- Null until it ends.
//   begun_by_move    bigint references move
//   ended_by_move    bigint references move
//   begun_by_retest  bigint references retest
//   ended_by_retest  bigint references retest
//   owner_id         bigint not null references depositor
//
// Constraints:
//   begun_for_a_reason  -- It's begun by either a move or a retest.
//   ended_for_a_reason  -- It's ended by either a move or a retest, just if it has an `until`.
//   holding_check       -- The pure content is the weight times the fineness, rounded down.
//   holding_check1      -- It doesn't end before it begins.
//   in_one_place        -- A bar has at most one holding that hasn't ended.
part of database

const holding_is_kept = db_rules.on_delete("holding_is_kept", "holding", "false")

const holding_starts_open =
  db_rules.on_insert("holding_starts_open", "holding", "new.until is null")

const holding_only_ends = db_rules.on_update(
  "holding_only_ends",
  "holding",
  """
    old.until is null
      and (new.bar_id, new.compartment_id, new.gross_mg, new.fineness_ppm, new.since)
        = (old.bar_id, old.compartment_id, old.gross_mg, old.fineness_ppm, old.since)
    """,
)

const holding_keeps_its_start = db_rules.on_update(
  "holding_keeps_its_start",
  "holding",
  """
    (new.id, new.begun_by_move, new.begun_by_retest)
      is not distinct from (old.id, old.begun_by_move, old.begun_by_retest)
    """,
)

const holding_keeps_its_owner =
  db_rules.on_update("holding_keeps_its_owner", "holding", "new.owner_id = old.owner_id")
