import keys
import server/scenarios { anonymous }
import ./helpers { hire, admin, with_server }

with scenarios, Keys, keys.KeyChecks = helpers.test_keys()

test "only the admin hands out tokens, and a new token ends the last one" {
  with_server(() => {
    ann = hire("ann", "custodian")
    expect anonymous().post("/accounts/2/token", "").status() == 401
    expect ann.post("/accounts/2/token", "").status() == 403
    expect admin().post("/accounts/2/token", "").status() == 201
    expect ann.post("/accounts/2/token", "").status() == 401
  })
}

test "a name has one account, and there's no second admin" {
  with_server(() => {
    _ = hire("ann", "custodian")
    expect admin().post("/accounts", `{"name":"ann","role":"custodian"}`).status() == 409
    expect admin().post("/accounts", `{"name":"bo","role":"admin"}`).status() == 400
    expect admin().post("/accounts/1/token", "").status() == 404
  })
}

test "a closed account stays in the list, and can't be used again" {
  with_server(() => {
    (ann, bo) = (hire("ann", "auditor"), hire("bo", "auditor"))
    expect admin().delete("/accounts/2").status() == 204
    expect ann.get("/accounts").status() == 401
    expect admin().post("/accounts/2/token", "").status() == 404
    expect admin().delete("/accounts/1").status() == 404
    listed = bo.get("/accounts").json_at("items.1")
    expect listed == `{"id":2,"name":"ann","role":"auditor","is_open":false}`
  })
}
