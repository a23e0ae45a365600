// Adds the vault's compartments. books.stet shows what's in them.
import error
import json { Json }
import sql { Row }
import server/db { Tx }
import server/http { Created }
import server/row_ids { Id }
import server/verbs { Verbs }
import ./access { Bearer, Caller, Compartments, Custodians }
import ./texts { Mark }

pub fn add_routes(edit router: http.Router<Bearer>) {
  router.change("POST /compartments", add_compartment)
}

data NewCompartment is Json { name: Mark }
data Compartment is Json, Row { id: Id<Compartments>, name: Text }

// It starts empty, and gets its first seal from the first move that opens it.
fn add_compartment(
  custodian: Caller<Custodians>,
  edit tx: Tx,
  new: NewCompartment,
) -> Created<Compartment> {
  turn = access.take_turn(edit tx, custodian)
  added = tx.execute_one<Compartment>("""
    insert into {turn.compartments()} (name, added_at) values ({new.name}, {turn.now})
    on conflict (name) do nothing returning id, name
    """)
  Created(added else fail error.conflict("A compartment has that name.", code: "name_taken"))
}

pub fn exists(edit tx: Tx, id: Int) -> Bool {
  tx.one<Int>("select id from {access.compartments()} where id = {id}") is not none
}
