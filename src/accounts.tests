import keys
import server/scenarios { anonymous }
import ./helpers { hire, admin, with_server }

with scenarios, Keys, keys.KeyChecks = helpers.test_keys()

test "only the admin hands out tokens, and a new token ends the last one" {
  with_server(() => {
    ann = hire("ann", "custodian")
    expect anonymous().post("/accounts/2/token", "").status() == 401
    expect ann.post("/accounts/2/token", "").status() == 403
    expect admin().post("/accounts/2/token", "").status() == 201
    expect ann.post("/accounts/2/token", "").status() == 401
  })
}

test "a name has one account, and there's no second admin" {
  with_server(() => {
    _ = hire("ann", "custodian")
    expect admin().post("/accounts", `{"name":"ann","role":"custodian"}`).status() == 409
    expect admin().post("/accounts", `{"name":"bo","role":"admin"}`).status() == 400
    expect admin().post("/accounts/1/token", "").status() == 404
  })
}
