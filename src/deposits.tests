import keys
import server/scenarios
import ./helpers { refusal, request_cancel, with_vault }

with scenarios, Keys, keys.KeyChecks = helpers.test_keys()

test "a deposit's total is the sum of its bars' whole milligrams" {
  with_vault(vault => {
    // Each bar has 1000.9 mg of gold, so rounding their sum would give 2001.
    deposit = vault.request_deposit(1, [("S1", 1_001, 999_900), ("S2", 1_001, 999_900)])
    expect deposit.status() == 201 and deposit.text_at("status") == "pending"
    expect deposit.json_at("totals") == `{"bar_count":2,"gross_mg":2002,"pure_mg":2000}`
    expect deposit.int_at("bars.1.assay.pure_mg") == 1_000 and deposit.json_at("opens") == "[1]"
    expect vault.auditor.get("/moves/1").body == deposit.body
  })
}

test "a deposit that makes no sense is refused" {
  with_vault(vault => {
    for bars in [
      [("S1", 0, 1)],
      [("S1", 1_000_000_001, 1)],
      [("S1", 1, 1_000_001)],
      [("s1", 1, 1)],
    ] {
      expect vault.request_deposit(1, bars).status() == 400
    }

    expect vault.request_deposit(1, []).status() == 400
    expect vault.request_deposit(1, [("S1", 1, 1), ("S1", 2, 2)]).status() == 400
    expect vault.request_deposit(9, [("S1", 1, 1)]).status() == 422
    expect vault.auditor.get("/moves").int_at("items.size") == 0
  })
}

test "a bar is in one pending move at a time, and canceling frees it" {
  with_vault(vault => {
    expect vault.request_deposit(1, [("S1", 100, 995_000)]).status() == 201
    expect refusal(vault.request_deposit(2, [("S1", 100, 995_000)])) == "409 bar_reserved"
    expect request_cancel(vault.cy, 1).text_at("cancel_reason") == "by_request"
    expect refusal(request_cancel(vault.officer, 1)) == "409 not_pending"
    expect vault.request_deposit(2, [("S1", 100, 995_000)]).int_at("bars.0.id") == 1
    expect vault.auditor.get("/moves?status=pending").int_at("items.size") == 1
  })
}
