import keys
import server/scenarios
import ./helpers { hire, with_server }

with scenarios, Keys, keys.KeyChecks = helpers.test_keys()

test "a custodian adds compartments, and a name has one spelling" {
  with_server(() => {
    cy = hire("cy", "custodian")
    expect cy.post("/compartments", `{"name":"A-1"}`).body == `{"id":1,"name":"A-1"}`
    expect cy.post("/compartments", `{"name":"A-1"}`).status() == 409
    expect cy.post("/compartments", `{"name":"a-1"}`).status() == 400
    expect cy.post("/compartments", `{"name":"A-1 "}`).status() == 400
    expect cy.get("/compartments").int_at("items.size") == 1
  })
}
