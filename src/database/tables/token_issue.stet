// The record that an account was given a token.
//
// Columns:
//   id          bigint not null
//   account_id  bigint not null references account
//   issued_at   timestamptz not null
part of database

const token_issue_is_kept = db_rules.on_delete("token_issue_is_kept", "token_issue", "false")
const token_issue_is_final = db_rules.on_update("token_issue_is_final", "token_issue", "false")

const token_is_issued_now = db_rules.on_insert(
  "token_is_issued_now",
  "token_issue",
  "new.issued_at = (select clock from vault where clock >= now())",
)
