// Searches among whole plans for the banks. It makes two, `new_banks_first` and `used_banks_first`,
// and takes the one that loses less. NOTES.md says where that can miss the best possible plan.
import ./allocation { Allocation, quick_effort }
import ./draft { Draft, Transfer }
import ./fleet { Fleet }
import ./plan { Plan, Request }
import ./promises { is_better_or_same, is_sound, keeps_back_no_help, saved_with }
import ./replay { Replay }
import ./stand_ins
import ./units { Joules }

// It takes a whole plan to try a stand-in, so only a small network can try them one at a time.
const most_sites_for_trials = 20
const most_trials = 100

pub fn place_banks(fleet: Fleet, request: Request) -> Plan {
  claim is_sound(result, fleet, request)
  claim keeps_back_no_help(result, request)

  // No plan loses more than placing the new banks first would, and on a tie it's that plan.
  claim is_better_or_same(result, plan_around(Draft.new(fleet, request.days), request, []))

  // Nor more than the plan with no new banks.
  claim if request.new_banks == 0 {
    result.lost_after == best_with_stand_ins(Draft.new(fleet, request.days), request).lost_after
  } else {
    result.lost_after
      <= best_with_stand_ins(Draft.new(fleet, request.days), request.without_new_banks()).lost_after
  }

  today = Draft.new(fleet, request.days)

  // With no new banks to stand in for, this just sends the used ones.
  if request.new_banks == 0 { return best_with_stand_ins(today, request) }

  new_first = new_banks_first(today, request)
  used_first = used_banks_first(today, request)
  if used_first.lost_after >= new_first.lost_after { return new_first }

  // Only the first plan tries every choice of sites. If it had to stop short, one that it skipped
  // may beat both plans, so the user is warned of that whichever wins.
  Plan { ..used_first, tried_every_choice: new_first.tried_every_choice }
}

// The new banks go where they save the most, and the used ones stand in for them or follow.
fn new_banks_first(today: Draft, request: Request) -> Plan {
  place_leftovers(best_with_stand_ins(today, request), today, request)
}

// A new bank, or its stand-in, can take a site where a stronger used one would have saved more. So
// this starts from the plan with no new banks, and adds them all as if they were left over.
fn used_banks_first(today: Draft, request: Request) -> Plan {
  place_leftovers(best_with_stand_ins(today, request.without_new_banks()), today, request)
}

// Gives the new banks that a plan has left over to the sites that would still gain from one. Used
// banks may have mended their relays, or be weaker than a new one. Each bank that this frees may
// mend another relay in its turn.
fn place_leftovers(first: Plan, today: Draft, request: Request) -> Plan {
  proved require is_sound(first, today.fleet, request)
  claim is_sound(result, today.fleet, request) and keeps_back_no_help(result, request)
  claim is_better_or_same(result, first)

  var plan = first
  while plan.replacements.size < request.new_banks
      and would_help(plan.replayed, request.new_capacity) {
    left = request.new_banks - plan.replacements.size
    more = allocation.allocate(plan.replayed, left, request.new_capacity, quick_effort).towers
    towers = plan.replacements.map(move => move.tower) + more
    transfers = plan.reuses.map(reuse => Transfer {
      bank: reuse.bank,
      capacity: plan.replayed.capacities[reuse.move.tower],
      tower: reuse.move.tower,
    })

    next =
      today.carry_out(request, Allocation { towers, is_best: plan.tried_every_choice }, transfers)
    if next.lost_after >= plan.lost_after { panic("a stronger bank spoils no other move") }
    plan = next
  }

  plan
}

// Whether a bank of this capacity would save anything at any site.
fn would_help(replay: Replay, capacity: Joules) -> Bool {
  claim result or every tower in 0..replay.down.size { saved_with(replay, tower, capacity) <= 0 }

  for tower in 0..replay.down.size {
    if replay.saving(tower, capacity) > 0 { return true }
  }

  false
}

// Places the new banks first, and lets used ones stand in for them if the plan then loses less.
fn best_with_stand_ins(today: Draft, request: Request) -> Plan {
  claim is_sound(result, today.fleet, request)
  claim is_better_or_same(result, plan_around(today, request, []))

  var best = plan_around(today, request, [])
  towers = best.replacements.map(move => move.tower)
  if today.replay.down.size <= most_sites_for_trials {
    improve_one_by_one(edit best, today, request, towers)
  }

  // Some stand-ins only help together, as when two relays on one route both need a new bank.
  transfers = stand_ins.find_together(today.replay, today.store(), towers, request.new_capacity)
  if transfers.is_empty() { return best }
  other = plan_around(today, request, transfers)
  if other.lost_after < best.lost_after { other } else { best }
}

// Adds whichever stand-in makes the plan lose least, for as long as one makes it lose less.
fn improve_one_by_one(edit best: Plan, today: Draft, request: Request, towers: [Size]) {
  claim is_better_or_same(best, old best)
  claim if is_sound(old best, today.fleet, request) { is_sound(best, today.fleet, request) }

  var untried = stand_ins.find_each(today.replay, today.store(), towers, request.new_capacity)
  var sent = List<Transfer>(), trials_left = most_trials
  loop {
    untried.truncate(trials_left)
    trials_left -= untried.size
    var winner: Transfer? = none
    for transfer in untried {
      other = plan_around(today, request, (copy sent) + [transfer])
      if other.lost_after < best.lost_after { (best, winner) = (other, transfer) }
    }

    transfer = winner else return
    untried.retain(other => other.bank != transfer.bank and other.tower != transfer.tower)
    sent.push(transfer)
  }
}

// Places the new banks with these stand-ins in mind, and then the used ones.
fn plan_around(today: Draft, request: Request, transfers: [Transfer]) -> Plan {
  claim is_sound(result, today.fleet, request)

  today.carry_out(request, allocate_around(today.replay, request, transfers), transfers)
}

fn allocate_around(take replay: Replay, request: Request, transfers: [Transfer]) -> Allocation {
  claim result.towers.size <= request.new_banks

  for transfer in transfers { replay.fit(transfer.tower, transfer.capacity) }
  allocation.allocate(replay, request.new_banks, request.new_capacity)
}

// Before chargers, a plan with new banks never loses more than the plan with none.
pub proof fn new_banks_do_no_harm(fleet: Fleet, request: Request) {
  require request.new_banks > 0
  claim if place_banks(fleet, request) returns plan
      and place_banks(fleet, Request {
        new_banks: 0,
        new_capacity: 0,
        days: request.days,
      }) returns plain {
    plan.lost_after <= plain.lost_after
  }
}
