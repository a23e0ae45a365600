import keys
import server/scenarios { day, move_clock }
import ./helpers { refusal, with_vault }

with scenarios, Keys, keys.KeyChecks = helpers.test_keys()

test "a transfer reseals both ends, and leaves the total and the past alone" {
  with_vault(vault => {
    vault.deposit(1, [1_000, 2_000])
    vault.deposit(2, [4_000])
    before = vault.auditor.get("/compartments/1/bars").body
    move_clock(day)

    transfer = vault.request_transfer(3, [1, 3])
    expect transfer.json_at("opens") == "[1,2,3]"
    expect vault.cy.get("/bars/1").int_at("held.compartment_id") == 1
    expect vault.cy.get("/bars/1").int_at("reserved_by_move") == 3

    vault.complete(transfer)
    expect vault.cy.get("/bars?compartment_id=3").int_at("items.size") == 2
    expect not vault.cy.get("/bars/1").contains("reserved_by_move")
    expect vault.cy.get("/compartments/2").text_at("seal") == "M3-C2"
    expect vault.cy.get("/vault").int_at("pure_mg") == 7_000
    expect vault.auditor.get("/compartments/1/bars?on=2027-03-01").body == before
  })
}

test "a transfer takes only free bars that are somewhere else in the vault" {
  with_vault(vault => {
    vault.deposit(1, [1_000, 2_000])
    _ = vault.request_deposit(1, [("S3", 1_000, 995_000)])
    expect vault.request_transfer(2, [1]).status() == 201
    expect refusal(vault.request_transfer(3, [2, 1])) == "409 bar_reserved"
    expect refusal(vault.request_transfer(1, [2])) == "409 already_there"
    expect refusal(vault.request_transfer(1, [2, 9])) == "409 already_there"
    expect refusal(vault.request_transfer(2, [3])) == "409 bar_not_in_vault"
    expect refusal(vault.request_transfer(2, [9])) == "422 unknown_bar"
    expect refusal(vault.request_transfer(9, [2])) == "422 unknown_compartment"
    expect vault.request_transfer(2, [2, 2]).status() == 400
    expect vault.cy.get("/bars?serial=S3").json_at("items")
      == `[{"id":3,"refiner":"RAND","serial":"S3","reserved_by_move":2,"is_disputed":false}]`
  })
}

test "a reseal changes only the seal" {
  with_vault(vault => {
    vault.deposit(1, [1_000])
    vault.complete(vault.request_reseal(1))
    compartment = vault.cy.get("/compartments/1")
    expect compartment.text_at("seal") == "M2-C1" and compartment.int_at("totals.pure_mg") == 1_000
  })
}
