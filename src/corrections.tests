import json
import keys
import tasks
import server/scenarios { Reply, day, hour, move_clock }
import ./helpers { Vault, bar_ids, column, id_of, north, refusal, south, with_north_and_south }

with scenarios, Keys, keys.KeyChecks = helpers.test_keys()

const a = 1
const b = 2

// Move 1 brings North's bars into compartment 1. A is RAND 1010, and B is RAND 1002.
fn with_two_bars(scene: fn(Vault)) {
  with_north_and_south(vault => {
    bars = [("1010", 12_000_000, 999_000), ("1002", 12_500_000, 996_000)]
    vault.complete(vault.request_deposit(1, bars, north))
    scene(vault)
  })
}

fn Vault.deposit_one(self, serial: Str) -> Reply {
  @request_deposit(1, [(serial, 12_000_000, 999_000)], north)
}

test "a corrected bar goes by its new stamp, and nothing else changes" {
  with_two_bars(vault => {
    lists = ["/bars/{a}", "/bars", "/compartments/1/bars", "/depositors/{north}/bars"]
    others = ["/vault", "/compartments", "/depositors", "/moves", "/bars/{a}/history"]
    listed = lists.map(path => vault.auditor.get(path).body)
    shown = others.map(path => vault.auditor.get(path).body)

    made = vault.correct(a, "RAND", "1001")
    expect made.status() == 201 and made.text_at("corrected_at").starts_with("2027-03-01T09")
    expect made.body
      == json.object()
        .put("id", 1)
        .put("bar_id", a)
        .put("old_refiner", "RAND")
        .put("old_serial", "1010")
        .put("refiner", "RAND")
        .put("serial", "1001")
        .put("reason", "Typed wrongly")
        .put("corrected_by", 2)
        .put("corrected_at", made.text_at("corrected_at"))
        .finish()

    for i, path in lists {
      expect listed[i].contains(`"1010"`)
      expect vault.auditor.get(path).body == listed[i].replace(`"1010"`, `"1001"`)
    }

    expect column(vault.cy.get("/bars?serial=1001"), "id") == [a]
    expect column(vault.cy.get("/bars?serial=1010"), "id") == []
    expect others.map(path => vault.auditor.get(path).body) == shown
    expect helpers.statement(vault.auditor, north, "2027-03-01", "2027-03-01")
      == (0, ["deposit 1 24438000 24438000"], 24_438_000)
  })
}

test "a stamp is taken if any bar has it, even the one that's being corrected" {
  with_two_bars(vault => {
    expect refusal(vault.correct(a, "RAND", "1002")) == "409 stamp_taken"
    expect refusal(vault.correct(a, "RAND", "1010")) == "409 stamp_taken"
    expect vault.correct(a, "PAMP", "1002").status() == 201
    expect column(vault.cy.get("/bars?serial=1002"), "id") == [a, b]
  })
}

test "a bar that has left can't be corrected, and keeps its stamp" {
  with_two_bars(vault => {
    vault.complete(vault.request_withdrawal(12_450_000, 0, north))
    expect refusal(vault.correct(b, "RAND", "1003")) == "409 bar_not_in_vault"
    expect refusal(vault.correct(a, "RAND", "1002")) == "409 stamp_taken"
  })
}

test "nor can one that hasn't arrived, whether or not its deposit is canceled" {
  with_two_bars(vault => {
    deposit = vault.deposit_one("1003")
    expect refusal(vault.correct(a, "RAND", "1003")) == "409 stamp_taken"
    if each(true, false) { vault.cancel(id_of(deposit)) }
    expect refusal(vault.correct(bar_ids(deposit)[0], "RAND", "1002")) == "409 bar_not_in_vault"
  })
}

test "a stamp that only canceled deposits have named is free for a correction" {
  with_two_bars(vault => {
    vault.cancel(id_of(vault.deposit_one("2001")))
    deposit = vault.deposit_one("2001")
    expect refusal(vault.correct(a, "RAND", "2001")) == "409 stamp_taken"
    vault.cancel(id_of(deposit))
    paths = ["/moves/2", "/moves/3", "/bars/3"]
    shown = paths.map(path => vault.cy.get(path).body)

    expect vault.correct(a, "RAND", "2001").status() == 201
    expect column(vault.cy.get("/bars?serial=2001"), "id") == [a]
    expect column(vault.cy.get("/bars"), "id") == [a, b]
    expect paths.map(path => vault.cy.get(path).body) == shown
    expect refusal(vault.correct(b, "RAND", "2001")) == "409 stamp_taken"
    expect refusal(vault.deposit_one("2001")) == "409 bar_in_vault"

    // A has been in the vault, so canceling its return doesn't free its stamp.
    vault.complete(vault.request_withdrawal(11_988_000, 0, north))
    back = vault.deposit_one("2001")
    expect bar_ids(back) == [a]
    vault.cancel(id_of(back))
    expect refusal(vault.correct(b, "RAND", "2001")) == "409 stamp_taken"
  })
}

test "a stamp can be taken from canceled deposits again, but not to get around a dispute" {
  with_two_bars(vault => {
    for _ in 0..2 {
      vault.cancel(id_of(vault.deposit_one("2001")))
      for serial in ["2001", "1010"] { expect vault.correct(a, "RAND", serial).status() == 201 }
      expect column(vault.cy.get("/bars"), "id") == [a, b]
    }

    vault.cancel(id_of(vault.deposit_one("2001")))
    expect vault.dispute(a).status() == 201
    expect refusal(vault.correct(b, "RAND", "2001")) == "409 stamp_taken"
  })
}

test "a bar in a pending move can't be corrected" {
  with_two_bars(vault => {
    move = if each(true, false) {
      vault.request_transfer(2, [a])
    } else {
      vault.request_withdrawal(11_988_000, 0, north)
    }

    expect refusal(vault.correct(a, "RAND", "1001")) == "409 bar_reserved"
    vault.cancel(id_of(move))
    expect vault.correct(a, "RAND", "1001").status() == 201
  })
}

test "a dispute frees a bar from its handover to be corrected, and stays open" {
  with_two_bars(vault => {
    expect vault.request_handover_of(north, south, [a]).status() == 201
    expect refusal(vault.correct(a, "RAND", "1002")) == "409 bar_reserved"
    expect vault.dispute(a).status() == 201
    expect vault.correct(a, "RAND", "1001").status() == 201
    expect vault.cy.get("/bars/{a}").json_at("is_disputed") == "true"
  })
}

test "the old stamp is free, and the bar leaves and comes back by its new one" {
  with_two_bars(vault => {
    expect vault.correct(a, "RAND", "1001").status() == 201
    expect refusal(vault.deposit_one("1001")) == "409 bar_in_vault"
    expect bar_ids(vault.deposit_one("1010"))[0] > b

    withdrawal = vault.request_withdrawal(11_988_000, 0, north)
    expect bar_ids(withdrawal) == [a] and withdrawal.text_at("bars.0.serial") == "1001"
    vault.complete(withdrawal)
    expect bar_ids(vault.deposit_one("1001")) == [a]
  })
}

test "two serial numbers can be swapped, and auditors see each bar's corrections in order" {
  with_two_bars(vault => {
    made = [(a, "TEMP"), (b, "1010"), (a, "1002")].map(((id, serial)) => {
      reply = vault.correct(id, "RAND", serial)
      expect reply.status() == 201
      reply
    })

    expect made.map(reply => reply.text_at("old_serial")) == ["1010", "1002", "TEMP"]
    first = vault.auditor.get("/bars/{a}/corrections?limit=1")
    last = vault.auditor.get("/bars/{a}/corrections?limit=1&after={first.text_at("next")}")
    expect first.json_at("items") == "[{made[0].body}]"
    expect last.json_at("items") == "[{made[2].body}]" and not last.contains(`"next":"`)
    expect vault.auditor.get("/bars/{b}/corrections").json_at("items") == "[{made[1].body}]"
    expect vault.officer.get("/bars/{a}/corrections").status() == 403
  })
}

test "two depositors' bars can't swap stamps" {
  with_north_and_south(vault => {
    vault.complete(vault.deposit_one("1010"))
    vault.complete(vault.request_deposit(1, [("1002", 12_500_000, 996_000)], south))
    expect vault.dispute(b).status() == 201

    expect vault.correct(a, "RAND", "TEMP").status() == 201
    expect refusal(vault.correct(b, "RAND", "1010")) == "409 stamp_taken"
    expect vault.correct(b, "RAND", "1003").status() == 201
    expect vault.cy.get("/bars/{b}").json_at("is_disputed") == "true"
    expect refusal(vault.correct(a, "RAND", "1002")) == "409 stamp_taken"
    expect vault.resolve(1).status() == 200
    expect refusal(vault.correct(a, "RAND", "1002")) == "409 stamp_taken"
    expect vault.correct(a, "PAMP", "1002").status() == 201
    expect vault.deposit_one("1002").status() == 201
  })
}

test "one depositor's bars can't swap stamps while either is disputed" {
  with_two_bars(vault => {
    expect vault.dispute(b).status() == 201
    expect vault.correct(a, "RAND", "TEMP").status() == 201

    // A disputed bar may go back to a stamp of its own.
    for serial in ["1010", "1002", "1010"] {
      expect vault.correct(b, "RAND", serial).status() == 201
    }

    expect refusal(vault.correct(a, "RAND", "1002")) == "409 stamp_taken"
    expect vault.resolve(1).status() == 200
    expect vault.correct(a, "RAND", "1002").status() == 201
  })
}

test "another depositor's old stamp is free once that bar has left, or has changed hands" {
  is_withdrawn = each(true, false)
  with_north_and_south(vault => {
    expect (vault.deposit_bar("1010", north), vault.deposit_bar("1002", south)) == (a, b)
    expect vault.correct(b, "RAND", "1003").status() == 201
    expect refusal(vault.correct(a, "RAND", "1002")) == "409 stamp_taken"

    move = if is_withdrawn {
      vault.request_withdrawal(12_000_000, 0, south)
    } else {
      vault.request_handover_of(south, north, [b])
    }

    expect refusal(vault.correct(a, "RAND", "1002")) == "409 stamp_taken"
    vault.complete(move)
    expect vault.correct(a, "RAND", "1002").status() == 201
  })
}

test "a displaced bar stays displaced when its stamp is free again" {
  with_north_and_south(vault => {
    expect vault.deposit_bar("2010", north) == a
    canceled = vault.request_deposit(1, [("2001", 12_000_000, 1_000_000)], north)
    expect bar_ids(canceled) == [b]
    vault.cancel(id_of(canceled))
    for serial in ["2001", "2002"] { expect vault.correct(a, "RAND", serial).status() == 201 }
    expect column(vault.cy.get("/bars?serial=2001"), "id") == []

    new_id = vault.deposit_bar("2001", north)
    expect new_id != a and new_id != b
    expect column(vault.cy.get("/bars?serial=2001"), "id") == [new_id]
    expect vault.cy.get("/bars/{b}").body
      == `{"id":2,"refiner":"RAND","serial":"2001","is_disputed":false}`
  })
}

test "a bar that's mistyped as one that has left takes its id, and a correction renames both" {
  with_north_and_south(vault => {
    expect vault.deposit_bar("3010", north) == a
    vault.complete(vault.request_withdrawal(12_000_000, 0, north))
    mistyped = vault.request_deposit(1, [("3010", 12_500_000, 1_000_000)], south)
    expect bar_ids(mistyped) == [a]
    vault.complete(mistyped)

    expect vault.correct(a, "RAND", "3001").status() == 201
    expect column(vault.cy.get("/bars?serial=3010"), "id") == []
    expect vault.cy.get("/moves/2").text_at("bars.0.serial") == "3010"
    expect column(vault.auditor.get("/bars/{a}/history"), "owner_id") == [north, south]
  })
}

test "only an officer corrects a bar, and bad input is refused before an unknown bar" {
  with_two_bars(vault => {
    body = `{"refiner":"RAND","serial":"1001","reason":"Typed wrongly"}`
    for other in [vault.cy, vault.assayer, vault.auditor] {
      expect other.post("/bars/{a}/corrections", body).status() == 403
    }

    for bad in [
      body.replace("1001", "ab 1"),
      body.replace("RAND", "rand"),
      body.replace("Typed wrongly", " "),
      body.replace("Typed wrongly", "x".repeat(2_001)),
      body.replace(`"refiner":"RAND",`, ""),
      body.replace(`"serial":"1001",`, ""),
      body.replace(`,"reason":"Typed wrongly"`, ""),
    ] {
      for id in [a, 9999] {
        expect vault.officer.post("/bars/{id}/corrections", bad).status() == 400
      }
    }

    expect vault.correct(9999, "RAND", "1001").status() == 404
    expect vault.cy.get("/bars/{a}").text_at("serial") == "1010"
    expect vault.auditor.get("/bars/9999/corrections").status() == 404
    expect vault.auditor.get("/bars/{a}/corrections").json_at("items") == "[]"
  })
}

test "a retry of a correction gets its first reply" {
  with_two_bars(staff => {
    vault = Vault { ..copy staff, officer: staff.officer.with_header("idempotency-key", "k") }
    first = vault.correct(a, "RAND", "1001")
    expect first.status() == 201 and vault.correct(a, "RAND", "1001").body == first.body
  })
}

test "of two corrections and a deposit that want one stamp at once, just one gets it" {
  first = each(0..3)
  with_two_bars(vault => {
    statuses = tasks.map_index(3, i => match (first + i) % 3 {
      0 => vault.correct(a, "RAND", "1001").status()
      1 => vault.correct(b, "RAND", "1001").status()
      else => vault.deposit_one("1001").status()
    })

    expect statuses.sorted() == [201, 409, 409]
    expect vault.cy.get("/bars?serial=1001").int_at("items.size") == 1
  })
}

fn stamp_at(reply: Reply, path: Str) -> Text {
  "{reply.text_at("{path}.refiner")} {reply.text_at("{path}.serial")}"
}

test "a past date shows the stamp that a bar had as it ended" {
  with_two_bars(vault => {
    move_clock(day)
    for serial in ["TEMP", "1001"] { expect vault.correct(a, "PAMP", serial).status() == 201 }
    move_clock(day)
    expect vault.correct(a, "RAND", "1001").status() == 201

    for path in ["/compartments/1/bars", "/depositors/{north}/bars"] {
      for i, stamp in ["RAND 1010", "PAMP 1001", "RAND 1001"] {
        listed = vault.auditor.get("{path}?on=2027-03-0{i + 1}")
        expect stamp_at(listed, "items.0") == stamp and stamp_at(listed, "items.1") == "RAND 1002"
      }
    }
  })
}

test "a move keeps the stamps that it was requested with, even if the clock stands still" {
  with_two_bars(vault => {
    move_clock(each(hour, -hour))
    expect vault.correct(a, "PAMP", "1001").status() == 201
    vault.cancel(id_of(vault.request_transfer(2, [a])))
    expect vault.correct(a, "RAND", "1001").status() == 201
    vault.complete(vault.request_withdrawal(11_988_000, 0, north))
    vault.complete(vault.deposit_one("1001"))
    expect vault.correct(a, "RAND", "1003").status() == 201
    expect vault.request_transfer(2, [a]).status() == 201

    expect List.filled_by(5, i => stamp_at(vault.auditor.get("/moves/{i + 1}"), "bars.0"))
      == ["RAND 1010", "PAMP 1001", "RAND 1001", "RAND 1001", "RAND 1003"]
  })
}
