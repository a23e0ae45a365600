import keys
import server/scenarios
import ./helpers { refusal, with_vault }

with scenarios, Keys, keys.KeyChecks = helpers.test_keys()

test "a bar is disputed until an auditor has resolved each of its disputes" {
  with_vault(vault => {
    vault.deposit(1, [1_000])
    expect vault.dispute(1).status() == 201 and vault.dispute(1).status() == 201
    expect vault.officer.post("/disputes/1/resolve", `{"resolution":"Fine"}`).status() == 403
    expect vault.resolve(1).int_at("resolved_by") == 7
    expect refusal(vault.resolve(1)) == "409 already_resolved"
    expect vault.cy.get("/bars/1").json_at("is_disputed") == "true"
    expect vault.cy.get("/disputes?bar_id=1&is_open=true").int_at("items.0.id") == 2
    expect vault.resolve(2).status() == 200
    expect vault.cy.get("/bars/1").json_at("is_disputed") == "false"
  })
}

test "a disputed bar can be set aside in another compartment" {
  with_vault(vault => {
    vault.deposit(1, [1_000])
    transfer = vault.request_transfer(3, [1])
    _ = vault.dispute(1)
    vault.complete(transfer)
    expect vault.cy.get("/bars/1").json_at("is_disputed") == "true"
  })
}

test "only a bar in the vault can be disputed, and it takes a reason" {
  with_vault(vault => {
    _ = vault.request_deposit(1, [("S1", 1_000, 995_000)])
    expect refusal(vault.dispute(1)) == "409 bar_not_in_vault"
    expect vault.dispute(2).status() == 404 and vault.resolve(1).status() == 404
    expect vault.cy.post("/bars/1/disputes", `{"reason":" "}`).status() == 400
  })
}
