// What a plan is asked for, and what it says. It places the banks, and then the new chargers.
import ./chargers { Upgrade }
import ./fleet { Fleet }
import ./input { Name }
import ./inspection { Inspection }
import ./promises { has_same_banks, is_rated_after, loss, saved_by, saved_by_reuses }
import ./replay { Replay }
import ./search { place_banks }
import ./units { Joules, Seconds, Watts }

pub data Request {
  new_banks: Size,
  new_capacity: Joules,
  days: Size,
  new_chargers: Size = 0,
  charger_watts: Watts = 0,
}

fn Request.without_chargers(self) -> Request {
  Request { new_banks: @new_banks, new_capacity: @new_capacity, days: @days }
}

pub fn Request.without_new_banks(self) -> Request {
  Request { new_banks: 0, new_capacity: 0, days: @days }
}

// A saving is in tower-seconds, and is on top of those of the moves before it.
pub data Move { tower: Size, takes_out: Name?, saving: Int }

pub data Reuse { bank: Name, move: Move }

// A bank that's left in the store, and the towers whose recent cuts it would all have covered.
pub data Spare { bank: Name, enough_for: List<Size> }

pub data Plan {
  start: Seconds,
  lost_before: Int,
  lost_after: Int,
  replacements: List<Move>,
  tried_every_choice: Bool,  // Of sites for the new banks, in the plan that places them first.
  reuses: List<Reuse>,
  upgrades: List<Upgrade> = [],
  spares: List<Spare>,
  inspections: List<Inspection>,  // Of the sites that keep their banks.
  replayed: Replay,               // The replay with every move made.
}

pub fn make(fleet: Fleet, request: Request) -> Plan {
  // Chargers change no bank's move, or any advice about one.
  claim has_same_banks(result, place_banks(fleet, request.without_chargers()))
  claim result.lost_after <= place_banks(fleet, request.without_chargers()).lost_after

  // There are no more chargers than I have, and the replay counts just those.
  claim result.upgrades.size <= request.new_chargers and chargers.are_apart(result.upgrades)
  claim chargers.are_fitted(result.upgrades, result.replayed)

  // Each offers what it can give or half of its bank's rating, whichever is less.
  claim every upgrade in result.upgrades {
    any rated: Int {
      is_rated_after(result, fleet, request, upgrade.tower, rated)
        and upgrade.has < upgrade.offers == min(request.charger_watts, rated / 3600 / 2)
    }
  }

  // Each saves something, and all the savings add up.
  claim every upgrade in result.upgrades { upgrade.saving > 0 }
  claim result.lost_after == loss(result.replayed)
  claim result.lost_before - result.lost_after
    == saved_by(result.replacements)
      + saved_by_reuses(result.reuses)
      + chargers.saved_by(result.upgrades)

  var plan = place_banks(fleet, request.without_chargers())
  if request.new_chargers == 0 { return plan }

  ratings = List.filled_by(fleet.network.towers.size, at => rating_after(plan, fleet, request, at))
  plan.upgrades =
    chargers.place(edit plan.replayed, fleet, ratings, request.new_chargers, request.charger_watts)
  plan.lost_after = plan.replayed.lost()

  // Without this, only a long search finds the proof.
  prove chargers.saved_by(plan.upgrades) >= 0
  prove every upgrade in plan.upgrades {
    is_rated_after(plan, fleet, request, upgrade.tower, ratings[upgrade.tower])
  }

  plan
}

// The rating of the bank that a tower ends up with, or 0 if it has none.
fn rating_after(plan: Plan, fleet: Fleet, request: Request, tower: Size) -> Joules {
  claim result == 0 or is_rated_after(plan, fleet, request, tower, result)

  if plan.reuses.first_where(reuse => reuse.move.tower == tower) is some(reuse) {
    return fleet.limits[reuse.bank].rated
  }

  if plan.replacements.any(move => move.tower == tower) { return request.new_capacity }
  bank = fleet.history.placement.bank_at(fleet.network.towers[tower].name) else return 0
  fleet.limits[bank].rated
}
