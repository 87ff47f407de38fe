// Decides what to do with the banks, and then with the new chargers.
import ./allocation { Allocation, quick_effort }
import ./draft { Draft, Transfer }
import ./fleet { Fleet }
import ./input { Name }
import ./inspection { Inspection }
import ./promises {
  has_same_banks, is_better_or_same, is_rated_after, is_sound, keeps_back_no_help, loss, saved_by,
  saved_by_reuses, saved_with,
}
import ./replay { Replay }
import ./stand_ins
import ./units { Joules, Seconds, Watts }
import ./upgrades { Upgrade }

pub data Request {
  new_banks: Size,
  new_capacity: Joules,
  days: Size,
  new_chargers: Size = 0,
  charger_watts: Watts = 0,
}

fn Request.without_chargers(self) -> Request {
  Request { new_banks: @new_banks, new_capacity: @new_capacity, days: @days }
}

fn Request.without_new_banks(self) -> Request {
  Request { new_banks: 0, new_capacity: 0, days: @days }
}

// A saving is in tower-seconds, and is on top of those of the moves before it.
pub data Move { tower: Size, takes_out: Name?, saving: Int }

pub data Reuse { bank: Name, move: Move }

// A bank that's left in the store, and the towers whose recent cuts it would all have covered.
pub data Spare { bank: Name, enough_for: List<Size> }

pub data Plan {
  start: Seconds,
  lost_before: Int,
  lost_after: Int,
  replacements: List<Move>,
  is_best: Bool,  // Whether every choice of sites was tried, when the new banks were placed first.
  reuses: List<Reuse>,
  upgrades: List<Upgrade> = [],
  spares: List<Spare>,
  inspections: List<Inspection>,  // Of the sites that keep their banks.
  replayed: Replay,               // The replay with every move made.
}

// It takes a whole plan to try a stand-in, so only a small network can try them one at a time.
const most_sites_for_trials = 20
const most_trials = 100

pub fn make(fleet: Fleet, request: Request) -> Plan {
  // Chargers change no bank's move, or any advice about one.
  claim has_same_banks(result, place_banks(fleet, request.without_chargers()))
  claim result.lost_after <= place_banks(fleet, request.without_chargers()).lost_after

  // There are no more chargers than I have, and the replay counts just those.
  claim result.upgrades.size <= request.new_chargers and upgrades.are_apart(result.upgrades)
  claim upgrades.are_fitted(result.upgrades, result.replayed)

  // Each offers what it can give or half of its bank's rating, whichever is less.
  claim every upgrade in result.upgrades {
    any rated: Int {
      is_rated_after(result, fleet, request, upgrade.tower, rated)
        and upgrade.has < upgrade.offers == min(request.charger_watts, rated / 3600 / 2)
    }
  }

  // Each saves something, and all the savings add up.
  claim every upgrade in result.upgrades { upgrade.saving > 0 }
  claim result.lost_after == loss(result.replayed)
  claim result.lost_before - result.lost_after
    == saved_by(result.replacements)
      + saved_by_reuses(result.reuses)
      + upgrades.saved_by(result.upgrades)

  var plan = place_banks(fleet, request.without_chargers())
  if request.new_chargers == 0 { return plan }

  ratings = List.filled_by(fleet.network.towers.size, at => rating_after(plan, fleet, request, at))
  plan.upgrades =
    upgrades.place(edit plan.replayed, fleet, ratings, request.new_chargers, request.charger_watts)
  plan.lost_after = plan.replayed.lost()
  prove every upgrade in plan.upgrades {
    is_rated_after(plan, fleet, request, upgrade.tower, ratings[upgrade.tower])
  }

  plan
}

// Before chargers, a plan with new banks never loses more than the plan with none.
pub proof fn new_banks_do_no_harm(fleet: Fleet, request: Request) {
  require request.new_banks > 0
  claim if place_banks(fleet, request) returns plan
      and place_banks(fleet, Request {
        new_banks: 0,
        new_capacity: 0,
        days: request.days,
      }) returns plain {
    plan.lost_after <= plain.lost_after
  }
}

// The rating of the bank that a tower ends up with, or 0 if it has none.
fn rating_after(plan: Plan, fleet: Fleet, request: Request, tower: Size) -> Joules {
  claim result == 0 or is_rated_after(plan, fleet, request, tower, result)

  if plan.reuses.first_where(reuse => reuse.move.tower == tower) is some(reuse) {
    return fleet.limits[reuse.bank].rated
  }

  if plan.replacements.any(move => move.tower == tower) { return request.new_capacity }
  bank = fleet.history.placement.bank_at(fleet.network.towers[tower].name) else return 0
  fleet.limits[bank].rated
}

fn place_banks(fleet: Fleet, request: Request) -> Plan {
  claim is_sound(result, fleet, request)
  claim keeps_back_no_help(result, request)

  // No plan loses more than placing the new banks first would, and on a tie it's that plan.
  claim is_better_or_same(result, plan_with(Draft.new(fleet, request.days), request, []))

  // Nor more than the plan with no new banks.
  claim if request.new_banks == 0 {
    result.lost_after == with_stand_ins(Draft.new(fleet, request.days), request).lost_after
  } else {
    result.lost_after
      <= with_stand_ins(Draft.new(fleet, request.days), request.without_new_banks()).lost_after
  }

  today = Draft.new(fleet, request.days)
  if request.new_banks == 0 { return with_stand_ins(today, request) }
  new_first = top_up(with_stand_ins(today, request), today, request)

  // A new bank, or its stand-in, can take a site where a stronger used one would have saved more.
  // So this also starts from the plan with no new banks, and adds them to that.
  used_only = with_stand_ins(today, request.without_new_banks())
  used_first = top_up(used_only, today, request)
  if used_first.lost_after >= new_first.lost_after { return new_first }
  Plan { ..used_first, is_best: new_first.is_best }
}

// Gives the new banks that a plan has left over to the sites that would still gain from one. Used
// banks may have mended their relays, or be weaker than a new one. Each bank that this frees may
// mend another relay in its turn.
fn top_up(first: Plan, today: Draft, request: Request) -> Plan {
  proved require is_sound(first, today.fleet, request)
  claim is_sound(result, today.fleet, request) and keeps_back_no_help(result, request)
  claim is_better_or_same(result, first)

  var plan = first
  while plan.replacements.size < request.new_banks
      and would_help(plan.replayed, request.new_capacity) {
    left = request.new_banks - plan.replacements.size
    more = allocation.allocate(plan.replayed, left, request.new_capacity, quick_effort).towers
    towers = plan.replacements.map(move => move.tower) + more
    transfers = plan.reuses.map(reuse => Transfer {
      bank: reuse.bank,
      capacity: plan.replayed.capacities[reuse.move.tower],
      tower: reuse.move.tower,
    })

    next = today.carry_out(request, Allocation { towers, is_best: plan.is_best }, transfers)
    if next.lost_after >= plan.lost_after { panic("a stronger bank spoils no other move") }
    plan = next
  }

  plan
}

// Whether a bank of this capacity would save anything at any site.
fn would_help(replay: Replay, capacity: Joules) -> Bool {
  claim result or every tower in 0..replay.down.size { saved_with(replay, tower, capacity) <= 0 }

  for tower in 0..replay.down.size {
    if replay.saving(tower, capacity) > 0 { return true }
  }

  false
}

// Places the new banks first, and lets used ones stand in for them if the plan then loses less.
fn with_stand_ins(today: Draft, request: Request) -> Plan {
  claim is_sound(result, today.fleet, request)
  claim is_better_or_same(result, plan_with(today, request, []))

  var best = plan_with(today, request, [])
  towers = best.replacements.map(move => move.tower)
  if today.replay.down.size <= most_sites_for_trials {
    improve_one_by_one(edit best, today, request, towers)
  }

  // Some stand-ins only help together, as when two relays on one route both need a new bank.
  transfers = stand_ins.find_together(today.replay, today.store(), towers, request.new_capacity)
  if transfers.is_empty() { return best }
  other = plan_with(today, request, transfers)
  if other.lost_after < best.lost_after { other } else { best }
}

// Adds whichever stand-in makes the plan lose least, for as long as one makes it lose less.
fn improve_one_by_one(edit best: Plan, today: Draft, request: Request, towers: [Size]) {
  claim is_better_or_same(best, old best)
  claim if is_sound(old best, today.fleet, request) { is_sound(best, today.fleet, request) }

  var untried = stand_ins.find_each(today.replay, today.store(), towers, request.new_capacity)
  var sent = List<Transfer>(), trials_left = most_trials
  loop {
    untried.truncate(trials_left)
    trials_left -= untried.size
    var winner: Transfer? = none
    for transfer in untried {
      other = plan_with(today, request, (copy sent) + [transfer])
      if other.lost_after < best.lost_after { (best, winner) = (other, transfer) }
    }

    transfer = winner else return
    untried.retain(other => other.bank != transfer.bank and other.tower != transfer.tower)
    sent.push(transfer)
  }
}

// Places the new banks with these stand-ins in mind, and then the used ones.
fn plan_with(today: Draft, request: Request, transfers: [Transfer]) -> Plan {
  claim is_sound(result, today.fleet, request)

  today.carry_out(request, allocate_around(today.replay, request, transfers), transfers)
}

fn allocate_around(take replay: Replay, request: Request, transfers: [Transfer]) -> Allocation {
  claim result.towers.size <= request.new_banks

  for transfer in transfers { replay.fit(transfer.tower, transfer.capacity) }
  allocation.allocate(replay, request.new_banks, request.new_capacity)
}
