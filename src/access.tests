import keys
import server/scenarios { anonymous, served_routes }
import ./helpers { admin, with_vault }

with scenarios, Keys, keys.KeyChecks = helpers.test_keys()

const staff: Str = "officer custodian assayer auditor"

// Each route, and the roles that may use it.
const routes: List<(Str, Str)> = [
  ("POST /accounts", "admin"),
  ("POST /accounts/99/token", "admin"),
  ("DELETE /accounts/99", "admin"),
  ("GET /accounts", "admin auditor"),
  ("POST /compartments", "custodian"),
  ("GET /vault", staff),
  ("GET /compartments", staff),
  ("GET /compartments/1", staff),
  ("GET /compartments/1/bars", staff),
  ("GET /bars", staff),
  ("GET /bars/1", staff),
  ("GET /bars/1/history", "auditor"),
  ("POST /deposits", "officer"),
  ("POST /withdrawals", "officer"),
  ("POST /transfers", "officer"),
  ("POST /reseals", "officer"),
  ("GET /moves", staff),
  ("GET /moves/1", staff),
  ("POST /moves/1/cancel", "officer custodian"),
  ("POST /moves/1/confirmations", "custodian"),
  ("GET /moves/1/confirmations", "auditor"),
  ("POST /bars/1/disputes", staff),
  ("POST /disputes/1/resolve", "auditor"),
  ("GET /disputes", staff),
  ("POST /bars/1/retests", "assayer"),
  ("GET /retests", "auditor"),
]

test "each route lets in its own roles, and nobody else" {
  with_vault(vault => {
    people = [
      ("admin", admin()),
      ("officer", vault.officer),
      ("custodian", vault.cy),
      ("assayer", vault.assayer),
      ("auditor", vault.auditor),
    ]
    for (route, allowed) in routes {
      [method, path] = route.words().list() else panic("a route is a method and a path")
      expect anonymous().call(method, path, "").status() == 401
      let_in = people.filter(((_, client)) => client.call(method, path, "").status() != 403)
      expect let_in.map(((role, _)) => role).join(" ") == allowed
    }
  })
}

test "the list above has every route, so a new one can't go unchecked" {
  with_vault(_ => {
    served = served_routes().map(((method, path)) => "{method} {path.replace(":id", "1")}")
    listed = routes.map(((route, _)) => route.replace("99", "1"))
    expect served.sorted() == (listed + ["GET /healthz"]).sorted()
  })
}
