import json
import keys
import server/scenarios { anonymous, day, move_clock }
import ./helpers { admin, hire, id_of, with_server, with_token, with_vault }

with scenarios, Keys, keys.KeyChecks = helpers.test_keys()

test "only the admin hands out tokens, and a new token ends the last one" {
  with_server(() => {
    ann = hire("ann", "custodian")
    expect anonymous().post("/accounts/2/token", "").status() == 401
    expect ann.post("/accounts/2/token", "").status() == 403
    expect admin().post("/accounts/2/token", "").status() == 201
    expect ann.post("/accounts/2/token", "").status() == 401
  })
}

test "a retry of a token's issue gives a new token" {
  with_server(() => {
    expect id_of(admin().post("/accounts", `{"name":"cy","role":"custodian"}`)) == 2
    retrying = admin().with_header("idempotency-key", "k")
    issued = List.filled_by(2, _ => retrying.post("/accounts/2/token", ""))
    expect issued.map(reply => reply.status()) == [201, 201]
    expect issued.map(reply => with_token("cy", reply.text_at("token")).get("/vault").status())
      == [401, 200]
    expect admin().get("/accounts/2/tokens").int_at("items.size") == 2
  })
}

test "a name has one account, and there's no second admin" {
  with_server(() => {
    _ = hire("ann", "custodian")
    expect admin().post("/accounts", `{"name":"ann","role":"custodian"}`).status() == 409
    expect admin().post("/accounts", `{"name":"bo","role":"admin"}`).status() == 400
    expect admin().post("/accounts/1/token", "").status() == 404
  })
}

test "an account's name can't be blank" {
  with_server(() => {
    for (name, status) in [("", 400), (" ", 400), ("\t\n", 400), ("Night desk", 201)] {
      body = json.object().put("name", name).put("role", "officer").finish()
      expect admin().post("/accounts", body).status() == status
    }

    expect admin().get("/accounts").int_at("items.size") == 2
  })
}

test "a closed account stays in the list, and can't be used again" {
  with_server(() => {
    (ann, bo) = (hire("ann", "auditor"), hire("bo", "auditor"))
    expect admin().delete("/accounts/2").status() == 204
    expect ann.get("/accounts").status() == 401
    expect admin().post("/accounts/2/token", "").status() == 404
    expect admin().delete("/accounts/1").status() == 404
    listed = bo.get("/accounts").json_at("items.1")
    expect listed == `{"id":2,"name":"ann","role":"auditor","is_open":false}`
  })
}

test "auditors see when each of an account's tokens was issued, even once it's closed" {
  with_vault(vault => {
    expect vault.officer.get("/accounts/3/tokens").status() == 403
    expect vault.cy.get("/accounts/3/tokens").status() == 403
    expect vault.auditor.get("/accounts/9999/tokens").status() == 404

    expect admin().post("/accounts", `{"name":"bo","role":"custodian"}`).int_at("id") == 8
    expect vault.auditor.get("/accounts/8/tokens").json_at("items") == "[]"
    for _ in 0..2 {
      expect admin().post("/accounts/8/token", "").status() == 201
      move_clock(day)
    }

    expect admin().delete("/accounts/8").status() == 204
    expect admin().post("/accounts/8/token", "").status() == 404
    listed = vault.auditor.get("/accounts/8/tokens")
    expect listed.int_at("items.size") == 2
      and admin().get("/accounts/8/tokens").body == listed.body

    // An item has just these two fields, so no token or hash.
    for i in 0..2 {
      at = listed.text_at("items.{i}.issued_at")
      expect at.starts_with("2027-03-0{i + 1}")
      expect listed.json_at("items.{i}")
        == json.object().put("id", 7 + i).put("issued_at", at).finish()
    }

    first = vault.auditor.get("/accounts/8/tokens?limit=1")
    rest = vault.auditor.get("/accounts/8/tokens?after={first.text_at("next")}")
    expect (first.int_at("items.size"), rest.int_at("items.0.id")) == (1, 8)
  })
}
