import keys
import tasks
import server/scenarios
import ./helpers { with_vault }

with scenarios, Keys, keys.KeyChecks = helpers.test_keys()

test "an officer adds depositors, each with a name of its own" {
  with_vault(vault => {
    expect vault.add_depositor("North").body == `{"id":2,"name":"North"}`
    for name in ["North", "House"] {
      taken = vault.add_depositor(name)
      expect taken.status() == 409 and taken.text_at("code") == "name_taken"
    }

    for name in ["", " ", "\u{a0}\t", "a\u{0}", "é".repeat(101)] {
      expect vault.add_depositor(name).status() == 400
    }

    expect vault.add_depositor("é".repeat(100)).status() == 201
    expect vault.cy.post("/depositors", `{"name":"East"}`).status() == 403
  })
}

test "a name that's added several times at once gets one depositor" {
  with_vault(vault => {
    expect tasks.map_index(3, _ => vault.add_depositor("North").status()).sorted()
      == [201, 409, 409]
  })
}
