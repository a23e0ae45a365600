import keys
import tasks
import server/scenarios { Reply, checkpoint, day, hour, move_clock, set_peer, wait }
import ./helpers { Vault, dated_paths, report, with_vault }

with scenarios, Keys, keys.KeyChecks = helpers.test_keys()

test "the totals count completed deposits, and not pending ones" {
  with_vault(vault => {
    vault.deposit(1, [1_000, 2_000])
    vault.deposit(2, [4_000])
    _ = vault.request_deposit(1, [("S1", 8_000, 995_000)])
    expect vault.officer.get("/vault").body == `{"bar_count":3,"gross_mg":7000,"pure_mg":7000}`

    listed = vault.officer.get("/compartments")
    expect [0, 1, 2].map(i => listed.int_at("items.{i}.totals.pure_mg")) == [3_000, 4_000, 0]
    expect listed.text_at("items.0.seal") == "M1-C1"

    first = vault.officer.get("/compartments/1/bars?limit=1")
    rest = vault.officer.get("/compartments/1/bars?after={first.text_at("next")}")
    expect rest.int_at("items.size") == 1 and rest.int_at("items.0.assay.pure_mg") == 2_000
    expect vault.officer.get("/compartments/9/bars").status() == 404
  })
}

test "a past date shows the bars and the seal as they were at midnight UTC" {
  with_vault(vault => {
    move_clock(hour * 14 + 58m)
    vault.deposit(1, [1_000])
    move_clock(3m)
    vault.deposit(1, [2_000])
    move_clock(day)

    for (date, count, seal) in [
      ("2027-03-01", 1, "M1-C1"),
      ("2027-03-02", 2, "M2-C1"),
      ("2027-03-03", 2, "M2-C1"),
    ] {
      expect vault.auditor.get("/compartments/1/bars?on={date}").int_at("items.size") == count
      expect vault.auditor.get("/compartments/1?on={date}").text_at("seal") == seal
      expect vault.auditor.get("/vault?on={date}").int_at("bar_count") == count
    }

    expect vault.auditor.get("/compartments/1/bars?on=2027-02-28").status() == 404
    expect vault.auditor.get("/compartments?on=0000-01-01").int_at("items.size") == 0
  })
}

test "only an auditor looks at a date, and it has to have come" {
  with_vault(vault => {
    for path in dated_paths {
      expect vault.officer.get("{path}?on=2027-03-01").status() == 403
      for date in ["2027-03-02", "9999-12-31", "2027-02-30", ""] {
        expect vault.auditor.get("{path}?on={date}").status() == 400
      }
    }
  })
}

// Sets the date to this long before the first day ends.
fn move_clock_to_midnight(less: Duration) {
  move_clock(day - Duration.from_ms(checkpoint().at % day.ms()) - less)
}

// Sends a write that gets its turn before midnight, and takes until after it to save. The auditor
// reads `path` meanwhile, and has to be shown the same afterward. Returns both replies.
fn read_during_midnight_write(
  vault: Vault,
  path: Str,
  write: concurrent fn() -> Reply,
) -> (Reply, Reply) {
  set_peer("sql", :slow(200ms))
  move_clock_to_midnight(less: 1s)
  replies = tasks.map_index(2, i => {
    if i == 0 { return write() }
    wait(1s)
    vault.auditor.get(path)
  })

  set_peer("sql", :ok)
  expect replies[1].body == vault.auditor.get(path).body
  (replies[0], replies[1])
}

test "a date doesn't change once it's been shown, though a move was being saved at midnight" {
  path = "{dated_paths[each(0..dated_paths.size)]}?on=2027-03-01"
  with_vault(vault => {
    _ = vault.request_deposit(1, [("S1", 1_000, 995_000)])
    _ = report(vault.cy, 1, [(1, none, "X1")])
    empty = vault.auditor.get(path).body

    (written, shown) =
      read_during_midnight_write(vault, path, () => report(vault.di, 1, [(1, none, "X1")]))
    expect written.text_at("move.ended_at").starts_with("2027-03-01")
    expect shown.body != empty
  })
}

test "a date doesn't change once it's been shown, though the clock is then set back" {
  with_vault(vault => {
    vault.deposit(1, [1_000])
    move_clock_to_midnight(less: -1m)
    shown = dated_paths.map(path => vault.auditor.get("{path}?on=2027-03-01").body)

    move_clock(-hour)
    vault.deposit(1, [2_000])
    expect vault.cy.post("/compartments", `{"name":"D"}`).status() == 201
    expect vault.add_depositor("North").status() == 201
    expect vault.correct(1, "RAND", "1001").status() == 201
    expect dated_paths.map(path => vault.auditor.get("{path}?on=2027-03-01").body) == shown
    expect vault.auditor.get("/vault?on=2027-03-02").int_at("pure_mg") == 3_000
  })
}

test "nor does it though a correction was being saved at midnight" {
  path = each("/compartments/1/bars?on=2027-03-01", "/depositors/1/bars?on=2027-03-01")
  with_vault(vault => {
    vault.deposit(1, [1_000])
    (written, shown) =
      read_during_midnight_write(vault, path, () => vault.correct(1, "RAND", "1001"))
    expect written.text_at("corrected_at").starts_with("2027-03-01")
    expect shown.text_at("items.0.serial") == "1001"
  })
}

test "the present bars aren't given to an auditor who asked for a past date" {
  with_vault(vault => {
    move_clock(day)
    vault.deposit(1, [1_000])
    for date in ["2027-03-01", "", "2027-03-01&on=2027-03-01"] {
      expect vault.auditor.get("/bars?compartment_id=1&on={date}").status() == 400
    }
  })
}

test "a statement waits for a move that was being saved at midnight, even if it ends today" {
  (from, to) =
    each(("2027-03-01", "2027-03-01"), ("2027-03-01", "2027-03-02"), ("2027-03-02", "2027-03-02"))
  path = "/depositors/1/statement?from={from}&to={to}"
  with_vault(vault => {
    _ = vault.request_deposit(1, [("S1", 1_000, 995_000)])
    _ = report(vault.cy, 1, [(1, none, "X1")])
    (written, shown) =
      read_during_midnight_write(vault, path, () => report(vault.di, 1, [(1, none, "X1")]))
    expect written.text_at("move.ended_at").starts_with("2027-03-01")
    expect shown.int_at("closing_mg") == 995
  })
}
