// A person who may call the service. Account 1 is the admin. An account has one role, so a
// custodian can't request a move or free a disputed bar for it.
//
// Columns:
//   id          bigint not null
//   name        text not null
//   role        text not null
//   token_hash  bytea
//   is_open     boolean not null
//   token_id    bigint references token_issue  -- Null for a token from before they were recorded.
//
// Constraints:
//   account_name_key        -- No two have the same name.
//   account_role_check      -- The role is auditor, assayer, custodian, officer or admin.
//   account_token_hash_key  -- No two have the same token.
//   closed_has_no_token     -- A closed account has no token.
part of database

const account_is_kept = db_rules.on_delete("account_is_kept", "account", "false")

const account_keeps_its_role = db_rules.on_update(
  "account_keeps_its_role",
  "account",
  "(new.id, new.name, new.role) = (old.id, old.name, old.role) and new.is_open <= old.is_open",
)

// No token is issued without a record.
const account_starts_with_no_token =
  db_rules.on_insert("account_starts_with_no_token", "account", "new.token_hash is null")

const new_token_is_recorded = db_rules.on_update(
  "new_token_is_recorded",
  "account",
  """
    case when new.token_hash is null or new.token_hash = old.token_hash
      then new.token_id is not distinct from old.token_id
      else new.token_id > coalesce(old.token_id, 0) end
    """,
)

const account_has_its_latest_token = db_rules.always(
  "account_has_its_latest_token",
  "account",
  "token_id is not distinct from (select max(id) from token_issue where account_id = account.id)",
)
