// The terms in which a plan's promises are stated. Only claims use this.
import ./chargers
import ./fleet { Fleet }
import ./input { Name }
import ./network
import ./plan { Move, Plan, Request, Reuse, Spare }
import ./replay { Replay }
import ./units { Joules }

pub spec fn saved_by(moves: [Move]) -> Int { moves.sum(move => move.saving) }

pub spec fn saved_by_reuses(reuses: [Reuse]) -> Int { reuses.sum(reuse => reuse.move.saving) }

pub spec fn loss(replay: Replay) -> Int { network.lost_service(replay.network.towers, replay.down) }

pub spec fn saved_with(replay: Replay, tower: Size, capacity: Joules) -> Int {
  after = replay.down.with_item_at(tower, replay.down_with(tower, capacity))
  loss(replay) - network.lost_service(replay.network.towers, after)
}

// Whether a bank has proved this much. One that's in doubt has proved nothing.
spec fn has_proved(fleet: Fleet, bank: Name, capacity: Int) -> Bool {
  fleet.limits.get(bank) is some(limits)
    and capacity <= limits.at_least
    and (limits.doubt is none or capacity == 0)
}

pub spec fn is_modest(reuse: Reuse, fleet: Fleet, replay: Replay) -> Bool {
  replay.capacities.get(reuse.move.tower) is some(capacity)
    and has_proved(fleet, reuse.bank, capacity)
}

// Whether what the bank has proved would have kept each of these towers up.
pub spec fn is_enough(spare: Spare, fleet: Fleet, replay: Replay) -> Bool {
  limits = fleet.limits.get(spare.bank) else return false
  proved = if limits.doubt is none { limits.at_least } else { 0 }
  every tower in spare.enough_for { replay.down_with(tower, proved).is_empty() }
}

// Whether a plan keeps to the banks that there are, and to what they can do.
pub spec fn is_sound(plan: Plan, fleet: Fleet, request: Request) -> Bool {
  plan.replacements.size <= request.new_banks
    // A used bank is counted for no more than it has proved, whether it's moved or kept as a spare.
    and (every reuse in plan.reuses { is_modest(reuse, fleet, plan.replayed) })
    and (every spare in plan.spares { is_enough(spare, fleet, plan.replayed) })
    // No charger has been placed yet.
    and plan.upgrades.is_empty()
    and chargers.are_fitted([], plan.replayed)
    // The savings add up, so none is claimed twice.
    and plan.lost_after == loss(plan.replayed)
    and plan.lost_before - plan.lost_after
      == saved_by(plan.replacements) + saved_by_reuses(plan.reuses)
}

// Whether every new bank is used, or another would save nothing at any site, even one that the plan
// has given a used bank.
pub spec fn keeps_back_no_help(plan: Plan, request: Request) -> Bool {
  plan.replacements.size == request.new_banks or every tower in 0..plan.replayed.down.size {
    saved_with(plan.replayed, tower, request.new_capacity) <= 0
  }
}

// Whether a tower ends up with a bank of this rating.
pub spec fn is_rated_after(
  plan: Plan,
  fleet: Fleet,
  request: Request,
  tower: Size,
  rated: Int,
) -> Bool {
  if any reuse in plan.reuses { reuse.move.tower == tower } {
    any reuse in plan.reuses {
      reuse.move.tower == tower and fleet.limits.get(reuse.bank)?.rated == rated
    }
  } else if any move in plan.replacements { move.tower == tower } {
    request.new_capacity == rated
  } else {
    fleet.network.towers.get(tower) is some(site)
      and fleet.history.placement.bank_at(site.name) is some(bank)
      and fleet.limits.get(bank)?.rated == rated
  }
}

// Whether the plans differ only in their chargers, and in what those save.
pub spec fn has_same_banks(plan: Plan, other: Plan) -> Bool {
  plan.replayed.capacities == other.replayed.capacities and identical(plan, Plan {
    ..other,
    upgrades: plan.upgrades,
    lost_after: plan.lost_after,
    replayed: plan.replayed,
  })
}

pub spec fn is_better_or_same(plan: Plan, other: Plan) -> Bool {
  plan.lost_after < other.lost_after or identical(plan, other)
}
