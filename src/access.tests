import keys
import server/scenarios { anonymous, day, move_clock, served_routes }
import server/test_db
import ./helpers {
  TokenEnding, admin, column, dated_paths, hire, north, refusal, with_north_and_south, with_vault,
}

with scenarios, Keys, keys.KeyChecks = helpers.test_keys()

const staff: Str = "officer custodian assayer auditor"

// Each route, and the roles that may use it.
const routes: List<(Str, Str)> = [
  ("POST /accounts", "admin"),
  ("POST /accounts/99/token", "admin"),
  ("DELETE /accounts/99", "admin"),
  ("GET /accounts", "admin auditor"),
  ("GET /accounts/99/tokens", "admin auditor"),
  ("POST /compartments", "custodian"),
  ("POST /depositors", "officer"),
  ("GET /vault", staff),
  ("GET /compartments", staff),
  ("GET /compartments/1", staff),
  ("GET /compartments/1/bars", staff),
  ("GET /depositors", staff),
  ("GET /depositors/1", staff),
  ("GET /depositors/1/bars", staff),
  ("GET /depositors/1/statement", "auditor"),
  ("GET /bars", staff),
  ("GET /bars/1", staff),
  ("GET /bars/1/history", "auditor"),
  ("POST /deposits", "officer"),
  ("POST /withdrawals", "officer"),
  ("POST /transfers", "officer"),
  ("POST /handovers", "officer"),
  ("POST /reseals", "officer"),
  ("GET /moves", staff),
  ("GET /moves/1", staff),
  ("POST /moves/1/cancel", "officer custodian"),
  ("POST /moves/1/confirmations", "custodian"),
  ("GET /moves/1/confirmations", "auditor"),
  ("POST /bars/1/disputes", staff),
  ("POST /disputes/1/resolve", "auditor"),
  ("GET /disputes", staff),
  ("POST /bars/1/retests", "assayer"),
  ("GET /retests", "auditor"),
  ("POST /bars/1/corrections", "officer"),
  ("GET /bars/1/corrections", "auditor"),
]

test "each route lets in its own roles, and nobody else" {
  with_vault(vault => {
    people = [
      ("admin", admin()),
      ("officer", vault.officer),
      ("custodian", vault.cy),
      ("assayer", vault.assayer),
      ("auditor", vault.auditor),
    ]
    for (route, allowed) in routes {
      [method, path] = route.words().list() else panic("a route is a method and a path")
      expect anonymous().call(method, path, "").status() == 401
      let_in = people.filter(((_, client)) => client.call(method, path, "").status() != 403)
      expect let_in.map(((role, _)) => role).join(" ") == allowed
    }
  })
}

test "the list above has every route, so a new one can't go unchecked" {
  with_vault(_ => {
    served = served_routes().map(((method, path)) => "{method} {path.replace(":id", "1")}")
    listed = routes.map(((route, _)) => route.replace("99", "1"))
    expect served.sorted() == (listed + ["GET /healthz"]).sorted()
  })
}

// A body that the route can read, so that it isn't the reason for a refusal.
fn readable_body(path: Str) -> Str {
  match path {
    "/accounts" => `{"name":"bo","role":"officer"}`
    "/accounts/99" | "/accounts/99/token" => ""
    "/compartments" | "/depositors" => `{"name":"D"}`
    "/deposits" =>
      `{"compartment_id":1,"bars":[{"refiner":"R","serial":"S","gross_mg":1,"fineness_ppm":1}]}`
    "/withdrawals" => `{"recipient":"A bank","requested_mg":1000,"tolerance_mg":0}`
    "/transfers" => `{"compartment_id":2,"bar_ids":[1]}`
    "/handovers" => `{"owner_id":1,"new_owner_id":2,"bar_ids":[1]}`
    "/reseals" => `{"compartment_id":1}`
    "/moves/1/cancel" => ""
    "/moves/1/confirmations" => `{"seals":[]}`
    "/bars/1/disputes" => `{"reason":"Odd"}`
    "/disputes/1/resolve" => `{"resolution":"Fine"}`
    "/bars/1/retests" => `{"gross_mg":1,"fineness_ppm":1}`
    "/bars/1/corrections" => `{"refiner":"R","serial":"S","reason":"Typed wrongly"}`
    else => panic("{path} needs a body here")
  }
}

test "once the admin has ended a token, no route saves anything for it" {
  ending = each(TokenEnding.all)
  with_vault(vault => {
    vault.deposit(1, [1_000])
    var id = 7
    for (route, allowed) in routes {
      [verb, path] = route.words().list() else panic("a route is a method and a path")
      if verb == "GET" or allowed == "admin" { continue }
      id += 1
      caller = hire("caller {id}", allowed.cut(' ').0)
      vault.end_token_during(id, ending, () => caller.call(verb, path, readable_body(path)))
    }
  })
}

test "a route that's given a date either shows that date or refuses it" {
  with_vault(vault => {
    then = Map.of(dated_paths, path => (path, vault.auditor.get(path).body))
    move_clock(day)
    vault.deposit(1, [1_000])

    for i, (route, allowed) in routes {
      [verb, path] = route.words().list() else panic("a route is a method and a path")
      role = allowed.words().last() else panic("each route has a role")
      caller = if role == "admin" { admin() } else { hire("caller {i}", role) }
      reply = caller.call(
        verb,
        "{path}?on=2027-03-01",
        if verb == "GET" { "" } else { readable_body(path) },
      )
      if verb == "GET" and then.get(path) is some(body) {
        expect reply.body == body
      } else {
        expect refusal(reply) == "400 date_not_allowed"
      }
    }
  })
}

test "a misspelled query is refused, and does nothing" {
  with_vault(vault => {
    for path in [
      "/vault?date=2020-01-01", "/compartments/1/bars?On=2020-01-01", "/bars?compartment=1",
    ] {
      expect vault.auditor.get(path).status() == 400
    }

    expect vault.auditor.get("/bars?compartment_id=1&limit=5").status() == 200
    _ = vault.request_reseal(1)
    expect vault.officer.post("/moves/1/cancel?dry_run=true", "").status() == 400
    expect vault.officer.get("/moves/1").text_at("status") == "pending"
    expect anonymous().get("/healthz?probe=1").status() == 200
  })
}

// The names that README.md gives each route, apart from `on`.
table documented_names(route: Str) -> Str {
  "GET /bars"                                  => "after limit serial compartment_id"
  "GET /moves"                                 => "after limit status"
  "GET /disputes"                              => "after limit bar_id is_open"
  "GET /retests"                               => "after limit bar_id compartment_id"
  "GET /accounts" or "GET /accounts/99/tokens" => "after limit"
  "GET /compartments" or "GET /compartments/1/bars" => "after limit"
  "GET /depositors" or "GET /depositors/1/bars" => "after limit"
  "GET /depositors/1/statement"                => "after limit from to"
  "GET /bars/1/corrections"                    => "after limit"
  "GET /bars/1/history" or "GET /moves/1/confirmations" => "after limit"
  else                                         => ""
}

test "every route either reads a query's name or refuses it" {
  names =
    "after limit serial compartment_id status bar_id is_open from to id date On Limit limit[] %FF"
  with_vault(vault => {
    vault.deposit(1, [1_000])
    for i, (route, allowed) in routes {
      [verb, path] = route.words().list() else panic("a route is a method and a path")
      role = allowed.words().last() else panic("each route has a role")
      caller = if role == "admin" { admin() } else { hire("caller {i}", role) }
      body = if verb == "GET" { "" } else { readable_body(path) }
      last_turn = test_db.rows("select clock from vault")
      for name in names.words() {
        // The library refuses a name that's sent twice only if the handler reads it.
        reply = caller.call(verb, "{path}?{name}=1&{name}=1", body)
        expect reply.status() == 400
        expect (refusal(reply) == "400 unknown_query") != documented_names(route).words().has(name)
      }

      expect test_db.rows("select clock from vault") == last_turn
    }
  })
}

test "a query's name is judged as it's read, however it's written" {
  with_vault(vault => {
    for query in ["limit=1&date", "date=&limit=1", "=1", "limit+=1", "%64ate=1"] {
      expect refusal(vault.auditor.get("/compartments?{query}")) == "400 unknown_query"
    }

    for query in ["%6Cimit=1", "limit=1&", "&limit=1"] {
      expect vault.auditor.get("/compartments?{query}").int_at("items.size") == 1
    }

    expect vault.auditor.get("/compartments?%6Fn=2020-01-01").int_at("items.size") == 0
    expect vault.auditor.get("/compartments?").int_at("items.size") == 3
    expect vault.auditor.call("HEAD", "/bars?limit=1", "").status() == 200
    expect vault.auditor.call("HEAD", "/bars?date=1", "").status() == 400

    // The refusals for a role and for a date come first.
    expect vault.cy.get("/retests?date=1").status() == 403
    expect refusal(vault.cy.get("/bars?date=1&on=2027-03-01")) == "400 date_not_allowed"
  })
}

test "an empty filter is no filter, but an empty limit is refused" {
  with_north_and_south(vault => {
    ids = ["1001", "1002"].map(serial => vault.deposit_bar(serial, north))
    for query in ["serial=", "compartment_id="] {
      expect column(vault.cy.get("/bars?{query}"), "id") == ids
    }

    _ = vault.request_reseal(1)
    expect column(vault.cy.get("/moves?status="), "id") == [1, 2, 3]
    for query in ["compartment_id=x", "limit="] {
      expect vault.cy.get("/bars?{query}").status() == 400
    }
  })
}
