// Adds the banks whose gold the vault keeps. books.stet shows what each has.
import error
import json { Json }
import sql { Row }
import server/db { Tx }
import server/http { Created }
import server/row_ids { Id }
import server/verbs { Verbs }
import ./access { Bearer, Caller, Depositors, Officers }
import ./texts { Name }

pub fn add_routes(edit router: http.Router<Bearer>) {
  router.change("POST /depositors", add_depositor)
}

// The first migration of depositors adds this one. It's the owner if a request names none.
pub const house_id = 1

data NewDepositor is Json { name: Name }
data Depositor is Json, Row { id: Id<Depositors>, name: Text }

fn add_depositor(officer: Caller<Officers>, edit tx: Tx, new: NewDepositor) -> Created<Depositor> {
  turn = access.take_turn(edit tx, officer)
  added = tx.execute_one<Depositor>("""
    insert into {turn.depositors()} (name, added_at) values ({new.name}, {turn.now})
    on conflict (name) do nothing returning id, name
    """)
  Created(added else fail error.conflict("A depositor has that name.", code: "name_taken"))
}

// For an id that's in a request's body.
pub fn check_known(edit tx: Tx, id: Int) {
  if tx.one<Int>("select id from {access.depositors()} where id = {id}") is none {
    fail error.new(422, "There's no depositor {id}.", code: "unknown_depositor")
  }
}
