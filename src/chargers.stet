// Chooses the sites where a few stronger chargers would have saved the most service.
import ./charging
import ./fleet { Fleet }
import ./network { lost_service, saved_if_down }
import ./replay { Replay }
import ./units { Joules, Watts }

// A new charger for a site. `has` is the old one's latest reading. The saving is in tower-seconds,
// and is on top of every earlier move.
pub data Upgrade { tower: Size, has: Watts, offers: Watts, saving: Int }

pub spec fn saved_by(upgrades: [Upgrade]) -> Int { upgrades.sum(upgrade => upgrade.saving) }

pub spec fn are_apart(upgrades: [Upgrade]) -> Bool {
  every i in 0..upgrades.size {
    every j in 0..i { upgrades[j].tower != upgrades[i].tower }
  }
}

// Whether the offer is all that the charger gives and the bank takes, and beats the latest reading.
spec fn suits(upgrade: Upgrade, fleet: Fleet, ratings: [Joules], watts: Watts) -> Bool {
  ratings.get(upgrade.tower) is some(rated)
    and fleet.network.towers.get(upgrade.tower) is some(tower)
    and fleet.timelines.get(tower.name)?.charger == upgrade.has
    and upgrade.has < upgrade.offers == min(watts, rated / 3600 / 2)
}

// Whether the saving is what the charger would take off the lost time as things stand.
spec fn is_current(upgrade: Upgrade, replay: Replay) -> Bool {
  upgrade.tower < replay.down.size
    and upgrade.saving == saved_if_down(
      replay.network.towers,
      replay.down,
      upgrade.tower,
      replay.down_with_charger(upgrade.tower, upgrade.offers),
    )
}

// Whether the replay has just these new chargers.
pub spec fn are_fitted(upgrades: [Upgrade], replay: Replay) -> Bool {
  (every upgrade in upgrades { replay.new_chargers.get(upgrade.tower) == upgrade.offers })
    and every tower, watts in replay.new_chargers {
      watts == 0 or any upgrade in upgrades { upgrade.tower == tower }
    }
}

// Fits chargers one at a time, each where it saves the most. `ratings` has the rating of each
// tower's bank, or 0 if it has none.
pub fn place(
  edit replay: Replay,
  fleet: Fleet,
  ratings: [Joules],
  count: Size,
  watts: Watts,
) -> List<Upgrade> {
  proved require are_fitted([], replay)
  claim result.size <= count and are_apart(result) and are_fitted(result, replay)
  claim every upgrade in result { suits(upgrade, fleet, ratings, watts) and upgrade.saving > 0 }
  claim replay.capacities == old replay.capacities
  claim saved_by(result)
    == lost_service(old replay.network.towers, old replay.down)
      - lost_service(replay.network.towers, replay.down)

  var waiting = candidates(replay, fleet, ratings, watts), fitted = List<Upgrade>()
  while fitted.size < count {
    invariant are_apart(waiting) and are_apart(fitted) and are_fitted(fitted, replay)
    invariant every upgrade in waiting {
      suits(upgrade, fleet, ratings, watts)
        and is_current(upgrade, replay)
        and every other in fitted { other.tower != upgrade.tower }
    }

    best = waiting.find_max_by(upgrade => upgrade.saving) else break
    if waiting[best].saving <= 0 { break }
    upgrade = waiting.remove(best)
    fit(edit replay, upgrade, edit waiting)
    fitted.push(upgrade)
  }

  fitted
}

// A charger changes the savings only at its site's relays, and at the towers behind it.
fn fit(edit replay: Replay, upgrade: Upgrade, edit waiting: List<Upgrade>) {
  proved require is_current(upgrade, replay)
    and every other in waiting { is_current(other, replay) }
  claim waiting.size == old waiting.size and every at, other in waiting {
    is_current(other, replay) and other == Upgrade { ..(old waiting)[at], saving: other.saving }
  }

  claim replay.capacities == old replay.capacities
  claim replay.new_chargers == (old replay.new_chargers).with_item_at(upgrade.tower, upgrade.offers)
  claim upgrade.saving
    == lost_service(old replay.network.towers, old replay.down)
      - lost_service(replay.network.towers, replay.down)

  replay.fit_charger(upgrade.tower, upgrade.offers)
  for done, edit other in waiting {
    invariant waiting.size == old waiting.size and every at, each in waiting {
      if at < done {
        is_current(each, replay) and each == Upgrade { ..(old waiting)[at], saving: each.saving }
      } else {
        each == (old waiting)[at]
      }
    }

    if replay.network.share_route(other.tower, upgrade.tower) {
      other.saving = replay.charger_saving(other.tower, other.offers)
    } else {
      proof network.saves_apart(
        replay.network.towers,
        old replay.down,
        other.tower,
        replay.down_with_charger(other.tower, other.offers),
        upgrade.tower,
        replay.down[upgrade.tower],
      )
    }
  }
}

// The sites that could get a charger, in the order in which they win ties.
fn candidates(replay: Replay, fleet: Fleet, ratings: [Joules], watts: Watts) -> List<Upgrade> {
  claim are_apart(result)
  claim every upgrade in result {
    suits(upgrade, fleet, ratings, watts) and is_current(upgrade, replay)
  }

  var found = List<Upgrade>()
  for at, tower in fleet.network.towers {
    has = fleet.timelines[tower.name].charger else continue
    offers = charging.usable_watts(ratings[at], watts)
    if has < offers {
      found.push(Upgrade { tower: at, has, offers, saving: replay.charger_saving(at, offers) })
    }
  }

  behind = List.filled_by(ratings.size, tower => fleet.network.count_behind(tower))
  found.sorted_by(upgrade => (-behind[upgrade.tower], fleet.network.towers[upgrade.tower].name[..]))
}
