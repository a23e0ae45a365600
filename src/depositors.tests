import keys
import tasks
import server/scenarios { day, move_clock }
import ./helpers {
  bar_ids, column, h1, house, n1, n2, north, refusal, s1, south, with_depositors, with_vault,
}

with scenarios, Keys, keys.KeyChecks = helpers.test_keys()

test "an officer adds depositors, each with a name of its own" {
  with_vault(vault => {
    expect vault.add_depositor("North").body == `{"id":2,"name":"North"}`
    for name in ["North", "House"] {
      taken = vault.add_depositor(name)
      expect refusal(taken) == "409 name_taken"
    }

    for name in ["", " ", "\u{a0}\t", "a\u{0}", "é".repeat(101)] {
      expect vault.add_depositor(name).status() == 400
    }

    expect vault.add_depositor("é".repeat(100)).status() == 201
    expect vault.cy.post("/depositors", `{"name":"East"}`).status() == 403
  })
}

test "a name that's added several times at once gets one depositor" {
  with_vault(vault => {
    expect tasks.map_index(3, _ => vault.add_depositor("North").status()).sorted()
      == [201, 409, 409]
  })
}

test "a deposit or a withdrawal shows its owner, who is House unless it names a known one" {
  with_depositors(vault => {
    expect column(vault.cy.get("/moves"), "owner_id") == [north, south, house]
    for refused in [
      vault.request_deposit(1, [("X", 1, 1)], 9999),
      vault.request_withdrawal(12_000_000, 1_500_000, 9999),
    ] {
      expect refusal(refused) == "422 unknown_depositor"
    }

    body = `{"owner_id":null,"recipient":"A bank","requested_mg":10945000,"tolerance_mg":0}`
    expect vault.officer.post("/withdrawals", body).status() == 400
  })
}

test "a withdrawal is chosen, or refused, from its owner's bars alone" {
  with_depositors(vault => {
    expect refusal(vault.request_withdrawal(12_400_000, 10_000, north)) == "409 no_selection"
    expect refusal(vault.request_withdrawal(30_000_000, 1_000_000, north)) == "409 not_enough_gold"

    norths = vault.request_withdrawal(12_400_000, 60_000, north)
    expect bar_ids(norths) == [n2] and norths.int_at("difference_mg") == 50_000
    houses = vault.request_withdrawal(12_000_000, 1_500_000)
    expect bar_ids(houses) == [h1] and houses.int_at("difference_mg") == -1_055_000
    expect (norths.int_at("owner_id"), houses.int_at("owner_id")) == (north, house)
  })
}

test "a transfer and a retest leave each bar's owner as it was" {
  with_depositors(vault => {
    transfer = vault.request_transfer(3, [h1, s1, n1])
    expect vault.retest(s1, 12_400_000, 999_000).int_at("owner_id") == south
    vault.complete(transfer)
    expect column(vault.cy.get("/compartments/3/bars"), "owner_id") == [north, south, house]
    expect column(vault.cy.get("/bars"), "held.owner_id") == [north, north, south, house]
    expect column(vault.auditor.get("/bars/{s1}/history"), "owner_id") == [south, south, south]
  })
}

test "a bar that comes back for another depositor keeps its id, and its past keeps its owner" {
  with_depositors(vault => {
    move_clock(day)
    vault.complete(vault.request_withdrawal(12_450_000, 0, north))
    deposit = vault.request_deposit(1, [("N2", 12_500_000, 996_000)], south)
    expect bar_ids(deposit) == [n2]
    vault.complete(deposit)

    expect column(vault.auditor.get("/bars/{n2}/history"), "owner_id") == [north, south]
    expect column(vault.auditor.get("/compartments/1/bars"), "owner_id") == [north, south, south]
    expect column(vault.auditor.get("/compartments/1/bars?on=2027-03-01"), "owner_id")
      == [north, north, south]
    expect vault.totals_by_depositor() == [10_945_000, 11_988_000, 24_848_760]
  })
}

test "each depositor has its own totals and bars, which add up to the vault's" {
  with_depositors(vault => {
    expect vault.totals_by_depositor() == [10_945_000, 24_438_000, 12_398_760]
    expect vault.cy.get("/vault").int_at("pure_mg") == 47_781_760
    expect vault.cy.get("/depositors/{north}").body
      == `{"id":2,"name":"North","totals":{"bar_count":2,"gross_mg":24500000,"pure_mg":24438000}}`

    first = vault.cy.get("/depositors/{north}/bars?limit=1")
    rest = vault.cy.get("/depositors/{north}/bars?after={first.text_at("next")}")
    expect column(first, "id") == [n1] and column(rest, "id") == [n2]
    expect column(vault.cy.get("/depositors/{house}/bars"), "compartment_id") == [2]
    for path in ["/depositors/9999", "/depositors/9999/bars"] {
      expect vault.cy.get(path).status() == 404
    }
  })
}

test "a past date has only the depositors that had been added, and always has House" {
  with_depositors(vault => {
    expect vault.auditor.get("/depositors?on=0000-01-01").json_at("items")
      == `[{"id":1,"name":"House","totals":{"bar_count":0,"gross_mg":0,"pure_mg":0}}]`
    for path in ["/depositors/{north}", "/depositors/{north}/bars"] {
      expect vault.auditor.get("{path}?on=2027-02-28").status() == 404
    }
  })
}
