// The rules for confirming a move: what a custodian has to report, and when two of them agree.
import json { Json }
import sql { Row }
import ./texts { Mark }

// `old_seal` is the one that was broken, or none if the compartment had never been sealed.
pub data SealChange { compartment_id: Int, old_seal: Mark?, new_seal: Mark }
pub SealChange is Json

// A compartment that a move opens, and the seal that the books say is on it.
pub data Door { compartment_id: Int, seal: Text? }
pub Door is Row

pub type SealProblem = wrong_compartments | wrong_old_seal | repeated_seal

// Both lists have to be in order of their compartments.
pub fn seal_problem(doors: [Door], changes: [SealChange]) -> SealProblem? {
  claim (result is none)
    == (changes.size == doors.size
      and every i in 0..doors.size {
        changes[i].compartment_id == doors[i].compartment_id
          and changes[i].old_seal == doors[i].seal
      }
      and Set.of(changes.map(change => change.new_seal)).size == changes.size)

  // No mistake in the new seals can hide a wrong old one.
  claim (result == :wrong_old_seal)
    == (changes.size == doors.size
      and every i in 0..doors.size { changes[i].compartment_id == doors[i].compartment_id }
      and any i in 0..doors.size { changes[i].old_seal != doors[i].seal })

  if changes.size != doors.size { return :wrong_compartments }
  for i, door in doors {
    if changes[i].compartment_id != door.compartment_id { return :wrong_compartments }
  }

  for i, door in doors {
    if changes[i].old_seal != door.seal { return :wrong_old_seal }
  }

  if Set.of(changes.map(change => change.new_seal)).size != changes.size { return :repeated_seal }
  none
}

// What one custodian says of the seals on the compartments that a move opens.
pub data Report { custodian_id: Int, seals: List<SealChange> }

// A seal's number is never used again, so a report that's out of date stays that way. Both lists
// are in order of their compartments.
pub fn Report.is_up_to_date(self, doors: [Door]) -> Bool {
  @seals.size == doors.size and every i, door in doors { @seals[i].old_seal == door.seal }
}

// Two custodians who reported the same seals. Completing a move takes one of these, and only
// `dual_control` makes them.
pub type DualControl {
  pub readonly first_id: Int,
  pub readonly second_id: Int,
  pub readonly seals: List<SealChange>,
}
  claim @first_id != @second_id

pub fn dual_control(earlier: [Report], latest: Report) -> DualControl? {
  claim (result is not none) == earlier.any(other => {
    other.custodian_id != latest.custodian_id and other.seals == latest.seals
  })

  claim if result is some(both) {
    both.second_id == latest.custodian_id
      and both.seals == latest.seals
      and earlier.any(other => other.custodian_id == both.first_id and other.seals == both.seals)
  }

  // However often one custodian confirms, that's never enough.
  claim if earlier.all(other => other.custodian_id == latest.custodian_id) { result is none }

  first = try earlier.first_where(other => {
    other.custodian_id != latest.custodian_id and other.seals == latest.seals
  })

  DualControl { first_id: first.custodian_id, second_id: latest.custodian_id, seals: latest.seals }
}
