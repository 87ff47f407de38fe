// Chooses the sites where a few stronger chargers would have saved the most service.
import ./fleet { Fleet }
import ./replay { Replay }
import ./units { Joules, Watts }

// A new charger for a site. `has` is the old one's latest reading. The saving is in tower-seconds,
// and is on top of every earlier move.
pub data Upgrade { tower: Size, has: Watts, offers: Watts, saving: Int }

// A bank can take half of its rating in an hour.
fn offer(watts: Watts, rated: Joules) -> Watts { min(watts, rated / (2 * 3600)) }

// Fits chargers one at a time, each where it saves the most. `ratings` has the rating of each
// tower's bank, or 0 if it has none.
pub fn place(
  edit replay: Replay,
  fleet: Fleet,
  ratings: [Joules],
  count: Size,
  watts: Watts,
) -> List<Upgrade> {
  var waiting = candidates(replay, fleet, ratings, watts), fitted = List<Upgrade>()
  while fitted.size < count {
    best = waiting.find_max_by(upgrade => upgrade.saving) else break
    if waiting[best].saving <= 0 { break }
    upgrade = waiting.remove(best)
    replay.fit_charger(upgrade.tower, upgrade.offers)

    // This changes the savings only at the site's relays, and at the towers behind it.
    for edit other in waiting {
      if replay.network.share_route(other.tower, upgrade.tower) {
        other.saving = replay.charger_saving(other.tower, other.offers)
      }
    }

    fitted.push(upgrade)
  }

  fitted
}

// The sites that could get a charger, in the order in which they win ties.
fn candidates(replay: Replay, fleet: Fleet, ratings: [Joules], watts: Watts) -> List<Upgrade> {
  var found = List<Upgrade>()
  for at, tower in fleet.network.towers {
    has = fleet.timelines[tower.name].charger else continue
    offers = offer(watts, ratings[at])
    if has < offers {
      found.push(Upgrade { tower: at, has, offers, saving: replay.charger_saving(at, offers) })
    }
  }

  behind = List.filled_by(ratings.size, tower => fleet.network.count_behind(tower))
  found.sorted_by(upgrade => (-behind[upgrade.tower], fleet.network.towers[upgrade.tower].name[..]))
}
