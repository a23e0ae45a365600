// The admin adds accounts, and hands out their tokens.
import error
import json { Json }
import sql { Row }
import server/auth
import server/db { Page, Tx }
import server/http { Created }
import server/verbs { Verbs }
import ./access { Admins, AdminsAndAuditors, Bearer, Caller, Role }
import ./queries { Paging }
import ./texts { Name }

pub fn add_routes(edit router: http.Router<Bearer>) {
  router.change("POST /accounts", add_account)
  router.read("GET /accounts", list_accounts)
  router.change("DELETE /accounts/:id", close_account)

  // A token is never stored, so a retry can't be sent the same one. It gets a new one.
  router.change("POST /accounts/:id/token", replace_token, key: :ignored)
  router.query("GET /accounts/:id/tokens", list_tokens)
}

data NewAccount is Json { name: Name, role: Role }
data Added is Json, Row { id: Int }

fn add_account(admin: Caller<Admins>, edit tx: Tx, new: NewAccount) -> Created<Added> {
  if new.role == :admin { fail error.bad_request("There is only one admin.") }
  turn = access.take_turn(edit tx, admin)
  added = tx.execute_one<Added>("""
    insert into {turn.accounts(admin)} (name, role) values ({new.name}, {new.role})
    on conflict (name) do nothing returning id
    """)
  Created(added else fail error.conflict("An account has that name.", code: "name_taken"))
}

// The account's last token stops working, and the reports that were made with it stop counting.
fn replace_token(admin: Caller<Admins>, edit tx: Tx, id: Int) -> http.Response {
  turn = access.take_turn(edit tx, admin)
  token = auth.new_token()
  tx.execute("""
    insert into {turn.token_issues(admin)} (account_id, issued_at)
    select id, {turn.now} from {access.accounts()} where id = {id}
    """)
  tx.must_change("""
    update {turn.accounts(admin)}
    set token_hash = {token.hash},
      token_id = (select max(token_issue.id) from {access.token_issues()} where token_issue.account_id = {id})
    where id = {id} and is_open
    """)
  http.json_with_token(201, "token", token)
}

// The account is kept, since the history names it.
fn close_account(admin: Caller<Admins>, edit tx: Tx, id: Int) {
  turn = access.take_turn(edit tx, admin)
  tx.must_change(
    "update {turn.accounts(admin)} set is_open = false, token_hash = null where id = {id}"
  )
}

data Account is Json, Row { id: Int, name: Text, role: Role, is_open: Bool }

fn list_accounts(_: Caller<AdminsAndAuditors>, paging: Paging) -> Page<Account> {
  db.page<Account>(access.accounts(), "id", paging.page())
}

data TokenIssue is Json, Row { id: Int, issued_at: Moment }

fn list_tokens(
  _: Caller<AdminsAndAuditors>,
  edit tx: Tx,
  id: Int,
  paging: Paging,
) -> Page<TokenIssue> {
  _ = error.found(tx.find<Account>(access.accounts(), id))
  tx.page<TokenIssue>(access.token_issues().where("account_id = {id}"), "id", paging.page())
}
