// Long random histories, in which each answer is compared with the plain model in model.tests.
import keys
import random
import server/scenarios { day, hour, move_clock }
import ./helpers { admin, house, north, with_vault }
import ./model { Model, expect_statements }

with scenarios, Keys, keys.KeyChecks = helpers.test_keys()

test "after a random week, the books match a plain model for every day of it" {
  set_time_limit(120s)
  seed = each(1, 2, 3)
  var rng = random.new(seed), typos = random.new(seed + 3)
  with_vault(vault => {
    var model = Model {}, days = List<Model>()
    for date in 1..=7 {
      if date == 2 or date == 4 { model.add_depositor(vault, "Bank {date}") }

      for _ in 0..70 {
        model.act(vault, edit rng)
        if typos.below(4) == 0 { model.correct(vault, edit typos) }
      }

      model.expect_books(vault, "")
      days.push(model)
      move_clock(day)

      // Ed leaves, so any reports of his that are still pending stop counting.
      if date == 5 {
        expect admin().delete("/accounts/5").status() == 204
        model.custodian_ids = [3, 4]
      }
    }

    for i, then in days { then.expect_books(vault, "?on=2027-03-0{i + 1}") }
    for (from, to) in [(1, 7), (1, 1), (2, 3), (4, 4), (5, 7)] {
      expect_statements(vault, [Model {}] + days, from, to)
    }

    model.expect_corrections(vault)
    model.expect_seen([
      :report_kept("awaiting_second_custodian"),
      :report_kept("completed"),
      :report_kept("seals_disagree"),
      :refused("bar_not_in_vault"),
      :refused("bar_reserved"),
      :refused("no_selection"),
      :refused("not_enough_gold"),
      :refused("stamp_taken"),
      :canceled("bar_disputed"),
      :canceled("out_of_tolerance"),
      :gold_left,
      :gold_changed_hands,
      :bar_came_back,
      :stamp_used_again,
    ])

    // In this week, nobody misreads an old seal and every bar holds gold.
    expect not model.seen.has(:report_kept("wrong_old_seal"))
    expect not model.seen.has(:canceled("bar_has_no_gold"))
  })
}

test "when pending moves share compartments, each report gets the plain model's answer" {
  set_time_limit(120s)
  var rng = random.new(each(1, 2, 3))
  with_vault(staff => {
    var model = Model {}, vault = copy staff
    for _ in 0..300 {
      if rng.below(12) == 0 { model.replace_token(edit vault, 3 + rng.below(3)) }
      if model.pending.size >= 3 {
        model.confirm_carelessly(vault, edit rng)
      } else if rng.below(2) == 0 {
        model.deposit(vault, edit rng)
      } else {
        model.transfer(vault, edit rng)
      }
    }

    model.expect_books(vault, "")
    model.expect_record(vault)
    model.expect_seen([
      :report_kept("awaiting_second_custodian"),
      :report_kept("completed"),
      :report_kept("seals_disagree"),
      :report_kept("wrong_old_seal"),
      :out_of_tries("completed"),
      :out_of_tries("seals_disagree"),
    ])
  })
}

test "when bars are retested during their moves, each move gets the plain model's answer" {
  set_time_limit(120s)
  var rng = random.new(each(1, 2, 3))
  with_vault(vault => {
    var model = Model {}
    model.add_depositor(vault, "North")
    for step in 0..600 {
      // From here on, a retest and a report have the same time.
      if step == 300 { move_clock(-hour) }
      match rng.below(16) {
        0 => model.deposit(vault, edit rng)

        // These tolerances are wide, so that losing a bar's gold needn't break them.
        1 => model.request_amount(vault, house, none, edit rng, tolerance_limit: 1_000)
        2 => model.request_amount(vault, north, house, edit rng, tolerance_limit: 1_000)
        3..=5 => model.retest_harshly(vault, edit rng)
        6..=10 => model.confirm(vault, edit rng)
        else => model.act(vault, edit rng)
      }
    }

    model.expect_books(vault, "")
    model.expect_record(vault)
    model.expect_seen([
      :retest_withdrew_report,
      :canceled("bar_has_no_gold"),
      :canceled("out_of_tolerance"),
      :gold_left,
    ])
  })
}

test "when stamps pass from bar to bar, each correction gets the plain model's answer" {
  set_time_limit(120s)
  var rng = random.new(each(1, 2, 3))
  with_vault(vault => {
    var model = Model {}
    model.add_depositor(vault, "North")
    for _ in 0..900 {
      match rng.below(30) {
        0 => model.doubt(vault, edit rng)
        1 => model.deposit(vault, edit rng)
        2 => model.cancel(vault, edit rng)
        3 => model.dispute_corrected(vault, edit rng)
        4..=12 => model.act(vault, edit rng)
        else => model.correct(vault, edit rng)
      }
    }

    model.expect_books(vault, "")
    model.expect_corrections(vault)
    model.expect_seen([
      :stamp_used_again,
      :bar_displaced,
      :stamp_was_another_depositors,
      :stamp_was_on_disputed_bar,
    ])
  })
}
