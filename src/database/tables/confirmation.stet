// A custodian's report of a move's seals. move.stet has the rules on which reports can complete it.
//
// Columns:
//   id            bigint not null
//   move_id       bigint not null references move
//   custodian_id  bigint not null references account
//   confirmed_at  timestamptz not null
//   seals         jsonb not null
//   token_id      bigint references token_issue  -- Null if the token is older than that record.
//   outcome       text  -- Null for a report from before outcomes were recorded.
part of database

const confirmation_is_kept = db_rules.on_delete("confirmation_is_kept", "confirmation", "false")
const confirmation_is_final = db_rules.on_update("confirmation_is_final", "confirmation", "false")

const report_is_made_now = db_rules.on_insert(
  "report_is_made_now",
  "confirmation",
  "new.confirmed_at = (select clock from vault where clock >= now())",
)

const only_custodians_confirm = db_rules.on_insert(
  "only_custodians_confirm",
  "confirmation",
  """
    exists (select 1 from account where id = new.custodian_id and role = 'custodian')
    """,
)

const report_names_its_token = db_rules.on_insert(
  "report_names_its_token",
  "confirmation",
  "new.token_id is not distinct from (select token_id from account where id = new.custodian_id)",
)

const report_has_its_outcome =
  db_rules.on_insert("report_has_its_outcome", "confirmation", "new.outcome is not null")

// The report that completes a move is saved along with it.
const report_is_of_a_pending_move = db_rules.on_insert(
  "report_is_of_a_pending_move",
  "confirmation",
  """
    exists (select 1 from move where id = new.move_id and (status = 'pending'
      or (ended_at = new.confirmed_at
        and new.custodian_id in (first_custodian_id, second_custodian_id))))
    """,
)

// After three disagreements on a move, only a custodian's warnings are kept.
const custodian_has_three_tries = db_rules.on_insert(
  "custodian_has_three_tries",
  "confirmation",
  """
    new.outcome is not distinct from 'wrong_old_seal' or 3 > (select count(*) from confirmation
      where move_id = new.move_id and custodian_id = new.custodian_id
        and outcome = 'seals_disagree' and id <> new.id)
    """,
)
