// Sends the database writes that no route would, to see that it refuses them by itself.
import keys
import sql
import server/scenarios
import server/test_db
import ./helpers { report, with_vault }

with scenarios, Keys, keys.KeyChecks = helpers.test_keys()

fn refusal(statement: Sql) -> Text {
  with db.Pool = db.new_pool(), db.Db = test_db.of_scene() {
    db.transaction(tx => tx.execute(db.unchecked(statement))) catch e { return "{e.detail()}" }
  }

  "it was saved"
}

test "the database refuses a write that breaks a rule" {
  with_vault(vault => {
    // Move 2 is a pending withdrawal of bar 1, which only cy has confirmed. Di disagrees.
    vault.deposit(1, [1_000, 2_000])
    _ = vault.request_withdrawal(1_000, 10)
    _ = report(vault.cy, 2, [(1, "M1-C1", "X1")])
    _ = report(vault.di, 2, [(1, "M1-C1", "X2")])
    _ = vault.request_transfer(2, [2])

    cases: List<(Str, Sql)> = [
      ("move_bar_check", "update move_bar set pure_mg = 1001 where move_id = 2"),
      ("withdrawal_within_tolerance", "update move set requested_mg = 1011 where id = 2"),
      ("reserved_once", "insert into move_bar select 3, 'pending', 1, 1, 0, 0, 0"),
      ("disputed_bar_is_not_offered", "insert into dispute values (1, 1, 'Odd', 3, now())"),
      ("only_custodians_confirm", "insert into confirmation values (9, 2, 2, now(), '[]')"),
      (
        "two_custodians",
        """
          update move set status = 'completed', ended_at = now(), first_custodian_id = 3,
            second_custodian_id = 3 where id = 2
          """,
      ),
      (
        "custodians_agreed",
        """
          update move set status = 'completed', ended_at = now(), first_custodian_id = 3,
            second_custodian_id = 4 where id = 2
          """,
      ),
      ("ended_move_is_final", "update move set requested_by = 3 where id = 1"),
      ("seal_follows_a_move", "insert into seal values (9, 'X1', 1, 2, now())"),
      ("in_one_place", "insert into holding values (9, 1, 2, 0, 0, 0, now(), null, 1)"),
      (
        "bar_arrives_for_a_reason",
        "insert into holding values (9, 1, 2, 0, 0, 0, now(), now(), 1, 1)",
      ),
      (
        "bar_leaves_for_a_reason",
        "update holding set until = now(), ended_by_move = 2 where id = 1",
      ),
      ("holding_only_ends", "update holding set compartment_id = 2"),
      ("holding_is_kept", "delete from holding"),
      ("seal_is_final", "update seal set number = 'X1'"),
      ("seal_is_kept", "delete from seal"),
    ]
    for (rule, statement) in cases { expect refusal(statement).contains(rule) }
  })
}
