// Who is calling, and which tables they may write. A statement takes each table from one of these
// functions.

import error
import json { Json }
import keys
import sql { Row }
import time { Date }
import server/auth
import server/db { Tx }
import server/http { SignedIn }
import server/row
import server/row_ids
import server/tables
import server/verbs
import ./queries

// ## Callers

// The library knows a role by its position, so add new ones at the end. They aren't ranks, and an
// account has just one, so whoever requests a move can't also confirm it.
pub type Role = auditor | assayer | custodian | officer | admin
pub Role is Json
pub Role is Row

// The first migration adds this account.
const admin_id = 1

// An account, and the token that it signed in with. The admin's has no hash, since it isn't stored.
pub type Bearer { id: Int, token_hash: [u8; 32]? }

// Stored replies go by the account, so a retry is still known after its token is replaced.
fn account_id(bearer: Bearer) -> Text { "{bearer.id}" }

data TokenOwner is Row { id: Int, role: Role }

// The admin's token is a setting. Every other is stored, as its hash.
pub fn sign_in(request: http.SignInRequest, admin_token: keys.Key) -> auth.SignIn<Bearer> {
  proof = auth.verify_key("ADMIN_TOKEN", request.bearer(), admin_token) catch e {
    return auth.key_unavailable(e)
  }

  if proof is not none {
    admin = Bearer { id: admin_id, token_hash: none }
    return auth.by_proof_lookup_with_id(proof, _ => :found(admin, Int(Role.admin)), account_id)
  }

  auth.by_hash_with_id(request.bearer(), hash => {
    owner = Accounts.whole().find_by_token<TokenOwner>("token_hash", hash) else return :unknown
    :found(Bearer { id: owner.id, token_hash: hash }, Int(owner.role))
  }, account_id)
}

pub trait Group {
  const roles: List<Role>

  // Unless a group's routes read `?on=`, it's refused, so the present can't pass for a past date.
  const may_give_date: Bool = false
}

pub data AnyDate { on: Text? = none }
pub AnyDate is http.Query { null_is_none = false }
pub data Given { query: AnyDate, request: http.Request }

// A handler's first parameter. Anyone whose role isn't in the group gets 403.
pub check Caller<G: Group> { pub readonly id: Int, pub readonly role: Role, token_hash: [u8; 32]? }

pub Caller<G: Group> is verbs.Caller<Bearer> {
  checks = Role.all.filter(role => not G.roles.has(role)).map(role => role.name)

  fn admit(take by: SignedIn<Bearer>, given: Given, edit _tx: verbs.NoDatabase) -> Caller<G> {
    role = Role.all[by.role]
    if not G.roles.has(role) { fail error.forbidden("Your role may not do that.") }
    if given.query.on is not none and not G.may_give_date {
      fail error.new(400, "This route doesn't take a date.", code: "date_not_allowed")
    }

    queries.refuse_unread_names(given.request)
    Caller<G> { id: by.id.id, role, token_hash: by.id.token_hash }
  }
}

pub type Admins {}
pub Admins is Group { roles = [:admin] }

pub type AdminsAndAuditors {}
pub AdminsAndAuditors is Group { roles = [:admin, :auditor] }

pub type Custodians {}
pub Custodians is Group { roles = [:custodian] }

pub type VaultStaff {}
pub VaultStaff is Group { roles = [:auditor, :assayer, :custodian, :officer] }

pub type BookReaders {}

pub BookReaders is Group {
  roles = VaultStaff.roles
  may_give_date = true
}

pub type Officers {}
pub Officers is Group { roles = [:officer] }

pub type OfficersAndCustodians {}
pub OfficersAndCustodians is Group { roles = [:officer, :custodian] }

pub type Auditors {}
pub Auditors is Group { roles = [:auditor] }

pub type Assayers {}
pub Assayers is Group { roles = [:assayer] }

// ## Turns
// Every write takes the vault's one lock first, and holds it until it commits. So what a handler
// has checked is still true when it saves, and changes happen in the order of their times. A
// statement can only get a table to write from a Turn, so a route can't leave the lock out.

pub check Turn { pub readonly account_id: Int, pub readonly now: Moment }

type Vault {}
Vault is tables.Shared { name = "vault" }

pub fn take_turn<G: Group>(edit tx: Tx, caller: Caller<G>) -> Turn {
  // The vault's clock never runs backward, even if the machine's does.
  now = row.required(
    tx.execute_one<Moment>(
      "update {Vault.rows()} set clock = greatest(clock, now(), clock_timestamp()) returning clock"
    )
  )

  // The admin may have ended the caller's token while this request waited for its turn.
  has_same_token = tx.one<Bool>("""
    select token_hash is not distinct from {caller.token_hash} from {accounts()}
    where id = {caller.id} and is_open
    """)
  match has_same_token {
    none => fail error.new(401, "This account has been closed.", code: "account_closed")
    some(false) => fail error.new(401, "This token has been replaced.", code: "token_replaced")
    some(true) => Turn { account_id: caller.id, now }
  }
}

// The first moment after a date. Unless that date is today, it's closed: all of its changes have
// been saved, and it can get no more. The books can only be read at a Cutoff, or as they are now.
pub check Cutoff { pub readonly end: Moment }

// Returns none if the date hasn't come. Call it before taking the snapshot that reads the books.
pub fn close_date(date: Date) -> Cutoff? {
  // Changes are dated by the database, so this machine's clock has no say.
  now = row.required(
    db.one<Moment>("select greatest(clock, clock_timestamp()) from {Vault.rows()}")
  )
  if date > time.date(now) { return none }

  end = date.start_of_day() + 24h
  if end <= now { close_before(end) }
  Cutoff { end }
}

// Like `close_date`, but the dates before `last` are closed even if it's today.
pub fn close_period(last: Date) -> Cutoff? {
  cutoff = try close_date(last)
  close_before(last.start_of_day())
  cutoff
}

// This waits for a change that got its turn before midnight and is still being saved. Every later
// one is then dated after midnight, even if the database's clock is set back.
fn close_before(midnight: Moment) {
  _ = db.execute("update {Vault.rows()} set clock = {midnight} where clock < {midnight}")
}

// ## Tables

type Writable<T> = sql.Writable<T, sql.Everyone>

pub type Accounts {}

Accounts is tables.Shared {
  name = "account"
  fixed = ["role"]
}

pub fn accounts() -> sql.Rows<Accounts> { Accounts.rows().read_only() }

pub fn Turn.accounts(self, _: Caller<Admins>) -> Writable<Accounts> {
  Accounts.rows().restrict_to("role <> 'admin'")
}

pub type TokenIssues {}
TokenIssues is tables.Shared { name = "token_issue" }
pub fn token_issues() -> sql.Rows<TokenIssues> { TokenIssues.rows().read_only() }
pub fn Turn.token_issues(self, _: Caller<Admins>) -> Writable<TokenIssues> { TokenIssues.rows() }

pub type Compartments {}
Compartments is tables.Shared { name = "compartment" }
pub fn compartments() -> sql.Rows<Compartments> { Compartments.rows().read_only() }
pub fn Turn.compartments(self) -> Writable<Compartments> { Compartments.rows() }

pub Compartments is row_ids.Table {
  Key = Int
  fn column() -> row_ids.Column { Compartments.whole().ids_in("id") }
}

pub type Depositors {}
Depositors is tables.Shared { name = "depositor" }
pub fn depositors() -> sql.Rows<Depositors> { Depositors.rows().read_only() }
pub fn Turn.depositors(self) -> Writable<Depositors> { Depositors.rows() }

pub Depositors is row_ids.Table {
  Key = Int
  fn column() -> row_ids.Column { Depositors.whole().ids_in("id") }
}

pub type Bars {}
Bars is tables.Shared { name = "bar" }
pub fn bars() -> sql.Rows<Bars> { Bars.rows().read_only() }
pub fn Turn.bars(self) -> Writable<Bars> { Bars.rows() }

// A bar is displaced if it never arrived, and a correction has given its stamp to another.
pub fn undisplaced_bars() -> sql.Rows<Bars> { bars().where("displaced_by is null") }

pub Bars is row_ids.Table {
  Key = Int
  fn column() -> row_ids.Column { Bars.whole().ids_in("id") }
}

pub type Moves {}
Moves is tables.Shared { name = "move" }
pub fn moves() -> sql.Rows<Moves> { Moves.rows().read_only() }
pub fn Turn.moves(self) -> Writable<Moves> { Moves.rows() }

pub Moves is row_ids.Table {
  Key = Int
  fn column() -> row_ids.Column { Moves.whole().ids_in("id") }
}

pub type MoveBars {}
MoveBars is tables.Shared { name = "move_bar" }
pub fn move_bars() -> sql.Rows<MoveBars> { MoveBars.rows().read_only() }
pub fn Turn.move_bars(self) -> Writable<MoveBars> { MoveBars.rows() }
pub fn reservations() -> sql.Rows<MoveBars> { move_bars().where("move_status = 'pending'") }

pub type Confirmations {}
Confirmations is tables.Shared { name = "confirmation" }
pub fn confirmations() -> sql.Rows<Confirmations> { Confirmations.rows().read_only() }
pub fn Turn.confirmations(self) -> Writable<Confirmations> { Confirmations.rows() }

pub type Seals {}
Seals is tables.Shared { name = "seal" }
pub fn seals() -> sql.Rows<Seals> { Seals.rows().read_only() }
pub fn Turn.seals(self) -> Writable<Seals> { Seals.rows() }

pub type Holdings {}
Holdings is tables.Shared { name = "holding" }
pub fn holdings() -> sql.Rows<Holdings> { Holdings.rows().read_only() }
pub fn Turn.holdings(self) -> Writable<Holdings> { Holdings.rows() }
pub fn current_holdings() -> sql.Rows<Holdings> { holdings().where("until is null") }

pub type Disputes {}
Disputes is tables.Shared { name = "dispute" }
pub fn disputes() -> sql.Rows<Disputes> { Disputes.rows().read_only() }
pub fn Turn.disputes(self) -> Writable<Disputes> { Disputes.rows() }
pub fn open_disputes() -> sql.Rows<Disputes> { disputes().where("resolved_at is null") }

pub Disputes is row_ids.Table {
  Key = Int
  fn column() -> row_ids.Column { Disputes.whole().ids_in("id") }
}

pub type Retests {}
Retests is tables.Shared { name = "retest" }
pub fn retests() -> sql.Rows<Retests> { Retests.rows().read_only() }
pub fn Turn.retests(self) -> Writable<Retests> { Retests.rows() }

pub type Corrections {}
Corrections is tables.Shared { name = "correction" }
pub fn corrections() -> sql.Rows<Corrections> { Corrections.rows().read_only() }
pub fn Turn.corrections(self) -> Writable<Corrections> { Corrections.rows() }

pub Corrections is row_ids.Table {
  Key = Int
  fn column() -> row_ids.Column { Corrections.whole().ids_in("id") }
}

pub type Entries {}
Entries is tables.Shared { name = "entry" }
pub fn entries() -> sql.Rows<Entries> { Entries.rows().read_only() }
pub fn Turn.entries(self) -> Writable<Entries> { Entries.rows() }
