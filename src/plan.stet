// Decides what to do with the banks, and then with the new chargers.
//
// A bank that's in service gets the benefit of the doubt, and is counted at its maximum, so that
// scarce banks go only where the old ones are known to be too weak. A used bank that's moved
// gets none, and is counted at the minimum that it has proved.
import ./allocation { Allocation, quick_effort }
import ./fleet { Fleet, seconds_per_day }
import ./input { Name }
import ./inspection { Inspection }
import ./placement { Placement }
import ./promises {
  has_same_banks, is_better_or_same, is_enough, is_modest, is_rated_after, is_sound,
  keeps_back_no_help, loss, saved_by, saved_by_reuses, saved_with,
}
import ./replay { Replay }
import ./stand_ins { Offer }
import ./units { Joules, Seconds, Watts }
import ./upgrades { Upgrade }

pub data Request {
  new_banks: Size,
  new_capacity: Joules,
  days: Size,
  new_chargers: Size = 0,
  charger_watts: Watts = 0,
}

fn Request.without_chargers(self) -> Request {
  Request { new_banks: @new_banks, new_capacity: @new_capacity, days: @days }
}

fn Request.without_new_banks(self) -> Request {
  Request { new_banks: 0, new_capacity: 0, days: @days }
}

// A saving is in tower-seconds, and is on top of those of the moves before it.
pub data Move { tower: Size, takes_out: Name?, saving: Int }

pub data Reuse { bank: Name, move: Move }

// A bank that's left in the store, and the towers whose recent cuts it would all have covered.
pub data Spare { bank: Name, enough_for: List<Size> }

pub data Plan {
  start: Seconds,
  lost_before: Int,
  lost_after: Int,
  replacements: List<Move>,
  is_best: Bool,  // Whether every choice of sites was tried, when the new banks were placed first.
  reuses: List<Reuse>,
  upgrades: List<Upgrade> = [],
  spares: List<Spare>,
  inspections: List<Inspection>,  // Of the sites that keep their banks.
  replayed: Replay,               // The replay with every move made.
}

// The fleet as it would be after the moves so far.
type Draft {
  fleet: read Fleet,
  start: Seconds,
  replay: Replay,
  placement: Placement,
  changed: Set<Size> = Set(),
}
  claim every watts in @replay.new_chargers { watts == 0 }

fn Draft.new(fleet: Fleet, days: Size) -> Draft {
  start = max(fleet.now - min(days, fleet.now.ceil_div(seconds_per_day)) * seconds_per_day, 0)
  replay = Replay.new(fleet, start, limits => limits.at_most)
  Draft { fleet, start, replay, placement: fleet.history.placement }
}

// It takes a whole plan to try a stand-in, so only a small network can try them one at a time.
const most_sites_for_trials = 20
const most_trials = 100

pub fn make(fleet: Fleet, request: Request) -> Plan {
  // Chargers change no bank's move, or any advice about one.
  claim has_same_banks(result, place_banks(fleet, request.without_chargers()))
  claim result.lost_after <= place_banks(fleet, request.without_chargers()).lost_after

  // There are no more chargers than I have, and the replay counts just those.
  claim result.upgrades.size <= request.new_chargers and upgrades.are_apart(result.upgrades)
  claim upgrades.are_fitted(result.upgrades, result.replayed)

  // Each offers what it can give or half of its bank's rating, whichever is less.
  claim every upgrade in result.upgrades {
    any rated: Int {
      is_rated_after(result, fleet, request, upgrade.tower, rated)
        and upgrade.has < upgrade.offers == min(request.charger_watts, rated / 3600 / 2)
    }
  }

  // Each saves something, and all the savings add up.
  claim every upgrade in result.upgrades { upgrade.saving > 0 }
  claim result.lost_after == loss(result.replayed)
  claim result.lost_before - result.lost_after
    == saved_by(result.replacements)
      + saved_by_reuses(result.reuses)
      + upgrades.saved_by(result.upgrades)

  var plan = place_banks(fleet, request.without_chargers())
  if request.new_chargers == 0 { return plan }

  ratings = List.filled_by(fleet.network.towers.size, at => rating_after(plan, fleet, request, at))
  plan.upgrades =
    upgrades.place(edit plan.replayed, fleet, ratings, request.new_chargers, request.charger_watts)
  plan.lost_after = plan.replayed.lost()
  prove every upgrade in plan.upgrades {
    is_rated_after(plan, fleet, request, upgrade.tower, ratings[upgrade.tower])
  }

  plan
}

// Before chargers, a plan with new banks never loses more than the plan with none.
pub proof fn new_banks_do_no_harm(fleet: Fleet, request: Request) {
  require request.new_banks > 0
  claim if place_banks(fleet, request) returns plan
      and place_banks(fleet, Request {
        new_banks: 0,
        new_capacity: 0,
        days: request.days,
      }) returns plain {
    plan.lost_after <= plain.lost_after
  }
}

// The rating of the bank that a tower ends up with, or 0 if it has none.
fn rating_after(plan: Plan, fleet: Fleet, request: Request, tower: Size) -> Joules {
  claim result == 0 or is_rated_after(plan, fleet, request, tower, result)

  if plan.reuses.first_where(reuse => reuse.move.tower == tower) is some(reuse) {
    return fleet.limits[reuse.bank].rated
  }

  if plan.replacements.any(move => move.tower == tower) { return request.new_capacity }
  bank = fleet.history.placement.bank_at(fleet.network.towers[tower].name) else return 0
  fleet.limits[bank].rated
}

fn place_banks(fleet: Fleet, request: Request) -> Plan {
  claim is_sound(result, fleet, request)
  claim keeps_back_no_help(result, request)

  // No plan loses more than placing the new banks first would, and on a tie it's that plan.
  claim is_better_or_same(result, plan_with(Draft.new(fleet, request.days), request, []))

  // Nor more than the plan with no new banks.
  claim if request.new_banks == 0 {
    result.lost_after == with_stand_ins(Draft.new(fleet, request.days), request).lost_after
  } else {
    result.lost_after
      <= with_stand_ins(Draft.new(fleet, request.days), request.without_new_banks()).lost_after
  }

  today = Draft.new(fleet, request.days)
  if request.new_banks == 0 { return with_stand_ins(today, request) }
  new_first = top_up(with_stand_ins(today, request), today, request)

  // A new bank, or its stand-in, can take a site where a stronger used one would have saved more.
  // So this also starts from the plan with no new banks, and adds them to that.
  used_only = with_stand_ins(today, request.without_new_banks())
  used_first = top_up(used_only, today, request)
  if used_first.lost_after >= new_first.lost_after { return new_first }
  Plan { ..used_first, is_best: new_first.is_best }
}

// Gives the new banks that a plan has left over to the sites that would still gain from one. Used
// banks may have mended their relays, or be weaker than a new one. Each bank that this frees may
// mend another relay in its turn.
fn top_up(first: Plan, today: Draft, request: Request) -> Plan {
  proved require is_sound(first, today.fleet, request)
  claim is_sound(result, today.fleet, request) and keeps_back_no_help(result, request)
  claim is_better_or_same(result, first)

  var plan = first
  while plan.replacements.size < request.new_banks
      and would_help(plan.replayed, request.new_capacity) {
    left = request.new_banks - plan.replacements.size
    more = allocation.allocate(plan.replayed, left, request.new_capacity, quick_effort).towers
    towers = plan.replacements.map(move => move.tower) + more
    offers = plan.reuses.map(reuse => Offer {
      bank: reuse.bank,
      capacity: plan.replayed.capacities[reuse.move.tower],
      tower: reuse.move.tower,
    })

    next = carry_out(today, request, Allocation { towers, is_best: plan.is_best }, offers)
    if next.lost_after >= plan.lost_after { panic("a stronger bank spoils no other move") }
    plan = next
  }

  plan
}

// Whether a bank of this capacity would save anything at any site.
fn would_help(replay: Replay, capacity: Joules) -> Bool {
  claim result or every tower in 0..replay.down.size { saved_with(replay, tower, capacity) <= 0 }

  for tower in 0..replay.down.size {
    if replay.saving(tower, capacity) > 0 { return true }
  }

  false
}

// Places the new banks first, and lets used ones stand in for them if the plan then loses less.
fn with_stand_ins(today: Draft, request: Request) -> Plan {
  claim is_sound(result, today.fleet, request)
  claim is_better_or_same(result, plan_with(today, request, []))

  var best = plan_with(today, request, [])
  towers = best.replacements.map(move => move.tower)
  if today.replay.down.size <= most_sites_for_trials {
    improve_one_by_one(edit best, today, request, towers)
  }

  // Some stand-ins only help together, as when two relays on one route both need a new bank.
  offers = stand_ins.find_together(today.replay, today.store(), towers, request.new_capacity)
  if offers.is_empty() { return best }
  other = plan_with(today, request, offers)
  if other.lost_after < best.lost_after { other } else { best }
}

// Adds whichever stand-in makes the plan lose least, for as long as one makes it lose less.
fn improve_one_by_one(edit best: Plan, today: Draft, request: Request, towers: [Size]) {
  claim is_better_or_same(best, old best)
  claim if is_sound(old best, today.fleet, request) { is_sound(best, today.fleet, request) }

  var untried = stand_ins.find_each(today.replay, today.store(), towers, request.new_capacity)
  var sent = List<Offer>(), trials_left = most_trials
  loop {
    untried.truncate(trials_left)
    trials_left -= untried.size
    var winner: Offer? = none
    for offer in untried {
      other = plan_with(today, request, (copy sent) + [offer])
      if other.lost_after < best.lost_after { (best, winner) = (other, offer) }
    }

    offer = winner else return
    untried.retain(other => other.bank != offer.bank and other.tower != offer.tower)
    sent.push(offer)
  }
}

// Places the new banks with these stand-ins in mind, and then the used ones.
fn plan_with(today: Draft, request: Request, offers: [Offer]) -> Plan {
  claim is_sound(result, today.fleet, request)

  carry_out(today, request, allocate_around(today.replay, request, offers), offers)
}

// Fits new banks at the chosen sites, and then sends these used ones, and any others that help.
fn carry_out(today: Draft, request: Request, chosen: Allocation, offers: [Offer]) -> Plan {
  proved require chosen.towers.size <= request.new_banks
  claim is_sound(result, today.fleet, request)

  var draft = copy today
  replacements = draft.replace_in_order(chosen.towers, request.new_capacity)

  // A used bank stays in the store if its site has turned out to need a new bank after all.
  reuses = draft.reuse(offers.filter(offer => not draft.changed.has(offer.tower)))
  Plan {
    start: today.start,
    lost_before: today.replay.lost(),
    lost_after: draft.replay.lost(),
    replacements,
    is_best: chosen.is_best,
    reuses,
    spares: draft.spares(),
    inspections: inspection.list(today.fleet, draft.replay, draft.changed),
    replayed: draft.replay,
  }
}

fn allocate_around(take replay: Replay, request: Request, offers: [Offer]) -> Allocation {
  claim result.towers.size <= request.new_banks

  for offer in offers { replay.fit(offer.tower, offer.capacity) }
  allocation.allocate(replay, request.new_banks, request.new_capacity)
}

// Ranks the chosen sites, so that each visit saves as much as it can.
fn Draft.replace_in_order(edit self, towers: [Size], capacity: Joules) -> List<Move> {
  claim result.size == towers.size
  claim saved_by(result) == loss(old @replay) - loss(@replay)

  var waiting = towers.sorted(), moves = List<Move>()
  while waiting.find_max_by(tower => @replay.saving(tower, capacity)) is some(best) {
    moves.push(@fit(waiting.remove(best), capacity))
  }

  moves
}

// Takes the site's bank to the store, and replays the cuts with this capacity in its place.
fn Draft.fit(edit self, tower: Size, capacity: Joules) -> Move {
  claim result.tower == tower and result.saving == loss(old @replay) - loss(@replay)
  claim @replay.capacities == (old @replay.capacities).with_item_at(tower, capacity)

  site = @fleet.network.towers[tower].name
  move = Move {
    tower,
    takes_out: @placement.bank_at(site),
    saving: @replay.saving(tower, capacity),
  }

  @placement.clear(site)
  @replay.fit(tower, capacity)
  _ = @changed.add(tower)
  move
}

// The banks in the store, weakest first, with what each can be relied on for.
fn Draft.store(self) -> List<(Name, Joules)> {
  claim every (bank, capacity) in result { @fleet.limits.get(bank)?.dependable() == capacity }

  placed = @placement.placed_banks()
  @fleet.limits
    .filter_map((bank, limits) => if placed.has(bank) { none } else { (bank, limits.dependable()) })
    .sorted_by(pair => pair.1)
}

// Sends the banks that are waiting, and then whatever else in the store would help. Each bank that
// comes out joins the store, and may be sent on in its turn.
fn Draft.reuse(edit self, take waiting: List<Offer>) -> List<Reuse> {
  claim every reuse in result { is_modest(reuse, @fleet, @replay) }
  claim saved_by_reuses(result) == loss(old @replay) - loss(@replay)

  var reuses = List<Reuse>()
  loop {
    invariant every reuse in reuses {
      @changed.has(reuse.move.tower) and is_modest(reuse, @fleet, @replay)
    }

    invariant saved_by_reuses(reuses) == loss(old @replay) - loss(@replay)

    Offer { bank, tower, .. } = @next_offer(edit waiting) else return reuses
    if @changed.has(tower) { panic("no site is given a bank twice") }
    reuses.push(Reuse { bank, move: @fit(tower, @fleet.limits[bank].dependable()) })
    @placement.install(bank, @fleet.network.towers[tower].name) catch _ {
      panic("a bank in the store is at no site")
    }
  }
}

// Takes the waiting bank that saves the most, of those that are in the store by now. Once none
// saves anything, it finds where the strongest bank in the store would save the most, and offers
// the weakest that does as well there.
fn Draft.next_offer(self, edit waiting: List<Offer>) -> Offer? {
  placed = @placement.placed_banks()
  savings = waiting.map(offer => {
    if placed.has(offer.bank) { 0 } else { @replay.saving(offer.tower, offer.capacity) }
  })

  if savings.find_max_by(saving => saving) is some(best) and savings[best] > 0 {
    return waiting.remove(best)
  }

  waiting.clear()
  store = @store()
  (_, strongest) = try store.last()
  (tower, saving) = try @best_site(strongest)
  (bank, capacity) = store.first_where(pair => @replay.saving(tower, pair.1) == saving)
    else panic("the strongest bank saves that much")

  Offer { bank, capacity, tower }
}

// The tower where a bank would save the most, and how much. No site is given a bank twice.
fn Draft.best_site(self, capacity: Joules) -> (Size, Int)? {
  claim if result is some((tower, saving)) {
    not @changed.has(tower) and saving == saved_with(@replay, tower, capacity) > 0
  }

  claim @saves_at_most(capacity, result?.1 else 0, @replay.capacities.size)

  var best: (Size, Int)? = none
  for tower, current in @replay.capacities {
    invariant @saves_at_most(capacity, best?.1 else 0, tower)

    if capacity <= current or @changed.has(tower) { continue }
    saving = @replay.saving(tower, capacity)
    if saving > (best?.1 else 0) { best = (tower, saving) }
  }

  best
}

// Of the first `count` towers, none that still has a weaker bank would save more with this one.
spec fn Draft.saves_at_most(self, capacity: Joules, most: Int, count: Int) -> Bool {
  every tower in 0..count {
    if @replay.capacities[tower] < capacity and not @changed.has(tower) {
      saved_with(@replay, tower, capacity) <= most
    }
  }
}

fn Draft.spares(self) -> List<Spare> {
  claim every spare in result { is_enough(spare, @fleet, @replay) }

  towers = List.filled_by(@replay.down.size, tower => Size(tower))
  had_cuts = towers.filter(tower => not @replay.down_with(tower, 0).is_empty())
  @store()
    .reversed()
    .map(((bank, capacity)) => Spare { bank, enough_for: @kept_up(had_cuts, capacity) })
}

// Those of these towers that a bank of this capacity would have kept up through every cut.
fn Draft.kept_up(self, towers: [Size], capacity: Joules) -> List<Size> {
  claim every tower in result { @replay.down_with(tower, capacity).is_empty() }

  towers.filter(tower => @replay.down_with(tower, capacity).is_empty())
}
