// A doubt about a bar, which is open until it has a `resolved_at`.
//
// Columns:
//   id           bigint not null
//   bar_id       bigint not null references bar
//   reason       text not null
//   raised_by    bigint not null references account
//   raised_at    timestamptz not null
//   resolution   text
//   resolved_by  bigint references account
//   resolved_at  timestamptz
part of database

const dispute_is_kept = db_rules.on_delete("dispute_is_kept", "dispute", "false")

const dispute_starts_open =
  db_rules.on_insert("dispute_starts_open", "dispute", "new.resolved_at is null")

const dispute_is_raised_now = db_rules.on_insert(
  "dispute_is_raised_now",
  "dispute",
  "new.raised_at = (select clock from vault where clock >= now())",
)

const dispute_only_resolves = db_rules.on_update(
  "dispute_only_resolves",
  "dispute",
  """
    old.resolved_at is null and num_nulls(new.resolution, new.resolved_by, new.resolved_at) = 0
      and (new.id, new.bar_id, new.reason, new.raised_by, new.raised_at)
        = (old.id, old.bar_id, old.reason, old.raised_by, old.raised_at)
    """,
)

const dispute_is_resolved_now = db_rules.on_update(
  "dispute_is_resolved_now",
  "dispute",
  "new.resolved_at = (select clock from vault where clock >= now())",
)

const only_auditors_resolve = db_rules.on_update(
  "only_auditors_resolve",
  "dispute",
  "exists (select 1 from account where id = new.resolved_by and role = 'auditor')",
)

// A disputed bar is in no pending withdrawal or handover.
const disputed_bar_is_not_offered = db_rules.always(
  "disputed_bar_is_not_offered",
  "dispute",
  """
    resolved_at is not null or not exists (
      select 1 from move_bar join move on move.id = move_bar.move_id
      where move_bar.bar_id = dispute.bar_id and move_bar.move_status = 'pending'
        and move.kind = 'withdrawal')
    """,
)

const disputed_bar_is_not_handed_over = db_rules.always(
  "disputed_bar_is_not_handed_over",
  "dispute",
  """
    resolved_at is not null or not exists (
      select 1 from move_bar join move on move.id = move_bar.move_id
      where move_bar.bar_id = dispute.bar_id and move_bar.move_status = 'pending'
        and move.kind = 'handover')
    """,
)
