// Picks the sites whose batteries the cuts haven't measured well enough.
import ./capacity { Limits }
import ./fleet { Fleet }
import ./input { Name }
import ./replay { Replay }

pub table Reason | message: Str {
  outlasted      | "outlasted its maximum, so a row may be wrong"
  fell_short     | "gave out early after a part charge: check the charger"
  no_readings    | "the log has no load or no charger reading"
  never_full     | "shut down when it may not have been full"
  little_proved  | "cuts have proved under half of its rating"
}

// `at_stake` is how many more tower-seconds would have been lost if the bank is at its worst.
pub data Inspection { tower: Size, bank: Name, reason: Reason, at_stake: Int }

pub fn reason_to_test(limits: Limits, has_readings: Bool, shut_down_lately: Bool) -> Reason? {
  // A bank is never passed over while its evidence conflicts, or while nothing is known about it.
  claim if limits.doubt is not none or limits.at_most - limits.at_least == limits.rated > 0 {
    result is not none
  }

  match limits.doubt {
    some(:outlasted) => return :outlasted
    some(:fell_short) => return :fell_short
    none => {}
  }

  if not has_readings { return :no_readings }
  if (limits.at_most - limits.at_least) * 4 <= limits.rated { return none }
  if shut_down_lately { return :never_full }
  if limits.at_least * 2 < limits.rated { :little_proved } else { none }
}

// The sites to test, with the most at stake first.
pub fn list(fleet: Fleet, replay: Replay, skipped: Set<Size>) -> List<Inspection> {
  var inspections = List<Inspection>()
  for at, tower in fleet.network.towers {
    if skipped.has(at) { continue }
    bank = fleet.history.placement.bank_at(tower.name) else continue
    limits = fleet.limits[bank]
    site = fleet.timelines[tower.name]
    has_readings = site.load is not none and site.charger is not none
    fitted = fleet.fitted(bank)
    shut_down_lately =
      replay.stretches[at].any(stretch => stretch.supply is :ran_out and stretch.start > fitted)

    reason = reason_to_test(limits, has_readings, shut_down_lately) else continue
    at_stake = -replay.saving(at, limits.dependable())
    inspections.push(Inspection { tower: at, bank, reason, at_stake })
  }

  inspections.sorted_by(
    inspection => (
      -inspection.at_stake,
      -fleet.network.count_behind(inspection.tower),
      fleet.network.towers[inspection.tower].name[..],
    )
  )
}
