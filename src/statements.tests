import keys
import server/scenarios { day, hour, move_clock }
import ./helpers { Vault, column, house, n1, n2, north, south, statement, with_depositors }

with scenarios, Keys, keys.KeyChecks = helpers.test_keys()

// On day 2, N1 is handed to South and retested, and N2 is transferred. On day 3, N2 is withdrawn.
fn with_three_days(scene: fn(Vault)) {
  with_depositors(vault => {
    move_clock(day)
    vault.complete(vault.request_handover_of(north, south, [n1]))
    expect vault.retest(n1, 12_000_000, 998_000).status() == 201
    vault.complete(vault.request_transfer(2, [n2]))
    move_clock(day)
    vault.complete(vault.request_withdrawal(12_450_000, 0, north))
    scene(vault)
  })
}

test "a statement lists a depositor's changes, between its opening and closing figures" {
  with_three_days(vault => {
    expect statement(vault.auditor, north, "2027-03-02", "2027-03-03")
      == (24_438_000, ["handover 4 -11988000 12450000", "withdrawal 6 -12450000 0"], 0)
    expect statement(vault.auditor, south, "2027-03-02", "2027-03-02")
      == (12_398_760, ["handover 4 11988000 24386760", "retest 1 -12000 24374760"], 24_374_760)
    expect statement(vault.auditor, house, "2027-03-02", "2027-03-03")
      == (10_945_000, [], 10_945_000)

    then = vault.auditor.get("/depositors/{north}/bars?on=2027-03-01")
    expect column(then, "id") == [n1, n2] and column(then, "compartment_id") == [1, 1]
    expect vault.auditor.get("/compartments/1/bars?on=2027-03-01").int_at("items.0.owner_id")
      == north
  })
}

test "each page of a statement has the same opening and closing figures" {
  with_three_days(vault => {
    path = "/depositors/{north}/statement?from=2027-03-02&to=2027-03-03&limit=1"
    first = vault.auditor.get(path)
    second = vault.auditor.get("{path}&after={first.text_at("next")}")
    expect column(first, "balance_mg") == [12_450_000] and column(second, "balance_mg") == [0]
    expect first.text_at("items.0.at") == vault.auditor.get("/moves/4").text_at("ended_at")
    expect not second.body.contains(`"next"`)
    for page in [first, second] {
      expect (page.int_at("opening_mg"), page.int_at("closing_mg")) == (24_438_000, 0)
    }
  })
}

test "only an auditor gets a statement, for two dates that are in order and have come" {
  with_depositors(vault => {
    path = "/depositors/{north}/statement"
    expect vault.officer.get("{path}?from=2027-03-01&to=2027-03-01").status() == 403
    for query in [
      "to=2027-03-01",
      "from=2027-03-01",
      "from=&to=2027-03-01",
      "from=2027-03-01&to=2027-03-02",
      "from=2027-03-01&to=9999-12-31",
      "from=2027-03-01&to=2027-02-28",
    ] {
      expect vault.auditor.get("{path}?{query}").status() == 400
    }

    expect vault.auditor.get("/depositors/9999/statement?from=2027-03-01&to=2027-03-01").status()
      == 404
  })
}

test "a depositor's total was 0 before it was added" {
  with_depositors(vault => {
    for to in ["0000-01-01", "2027-02-28"] {
      expect statement(vault.auditor, north, "0000-01-01", to) == (0, [], 0)
    }

    expect statement(vault.auditor, north, "0000-01-01", "2027-03-01")
      == (0, ["deposit 1 24438000 24438000"], 24_438_000)
  })
}

test "changes with one time keep their order, and a statement of a past date never changes" {
  with_depositors(vault => {
    move_clock(15 * hour + 1m)
    shown = statement(vault.auditor, north, "2027-03-01", "2027-03-01")

    // These are all dated midnight, which is as far as the vault's clock has come.
    move_clock(-hour)
    withdrawal = vault.request_withdrawal(12_450_000, 0, north)
    _ = vault.retest(n1, 12_000_000, 998_000)
    vault.complete(vault.request_handover_of(north, south, [n1]))
    _ = vault.retest(n2, 12_500_000, 996_000)
    vault.complete(withdrawal)

    expect statement(vault.auditor, north, "2027-03-01", "2027-03-01") == shown
    expect statement(vault.auditor, north, "2027-03-02", "2027-03-02")
      == (
        24_438_000,
        [
          "retest 1 -12000 24426000",
          "handover 5 -11976000 12450000",
          "retest 2 0 12450000",
          "withdrawal 4 -12450000 0",
        ],
        0,
      )
  })
}
