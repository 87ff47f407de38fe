// Works out one whole plan, once its new banks' sites have been chosen.
//
// A bank that's in service gets the benefit of the doubt, and is counted at its maximum, so that
// scarce banks go only where the old ones are known to be too weak. A used bank that's moved
// gets none, and is counted at the minimum that it has proved.
import ./allocation { Allocation }
import ./fleet { Fleet, seconds_per_day }
import ./input { Name }
import ./inspection
import ./placement { Placement }
import ./plan { Move, Plan, Request, Reuse, Spare }
import ./promises { is_enough, is_modest, is_sound, loss, saved_by, saved_by_reuses, saved_with }
import ./replay { Replay }
import ./units { Joules, Seconds }

// A move that's proposed for a used bank, with what the bank can be relied on for.
pub data Transfer { bank: Name, capacity: Joules, tower: Size }

// The fleet as it would be after the moves so far.
pub type Draft {
  pub readonly fleet: read Fleet,
  start: Seconds,
  pub readonly replay: Replay,
  placement: Placement,
  changed: Set<Size> = Set(),
}
  claim every watts in @replay.new_chargers { watts == 0 }

pub fn Draft.new(fleet: Fleet, days: Size) -> Draft {
  start = max(fleet.now - min(days, fleet.now.ceil_div(seconds_per_day)) * seconds_per_day, 0)
  replay = Replay.new(fleet, start, limits => limits.at_most)
  Draft { fleet, start, replay, placement: fleet.history.placement }
}

// Fits new banks at the chosen sites, and then sends these used ones, and any others that help.
// It works on a copy, so one draft of today's fleet can be the start of many plans.
pub fn Draft.carry_out(self, request: Request, chosen: Allocation, transfers: [Transfer]) -> Plan {
  proved require chosen.towers.size <= request.new_banks
  claim is_sound(result, @fleet, request)

  var draft = copy self
  replacements = draft.replace_in_order(chosen.towers, request.new_capacity)

  // A used bank stays in the store if its site has turned out to need a new bank after all.
  reuses = draft.reuse(transfers.filter(transfer => not draft.changed.has(transfer.tower)))
  Plan {
    start: @start,
    lost_before: @replay.lost(),
    lost_after: draft.replay.lost(),
    replacements,
    tried_every_choice: chosen.is_best,
    reuses,
    spares: draft.spares(),
    inspections: inspection.list(@fleet, draft.replay, draft.changed),
    replayed: draft.replay,
  }
}

// Ranks the chosen sites, so that each visit saves as much as it can.
fn Draft.replace_in_order(edit self, towers: [Size], capacity: Joules) -> List<Move> {
  claim result.size == towers.size
  claim saved_by(result) == loss(old @replay) - loss(@replay)

  var waiting = towers.sorted(), moves = List<Move>()
  while waiting.find_max_by(tower => @replay.saving(tower, capacity)) is some(best) {
    moves.push(@fit(waiting.remove(best), capacity))
  }

  moves
}

// Takes the site's bank to the store, and replays the cuts with this capacity in its place.
fn Draft.fit(edit self, tower: Size, capacity: Joules) -> Move {
  claim result.tower == tower and result.saving == loss(old @replay) - loss(@replay)
  claim @replay.capacities == (old @replay.capacities).with_item_at(tower, capacity)

  site = @fleet.network.towers[tower].name
  move = Move {
    tower,
    takes_out: @placement.bank_at(site),
    saving: @replay.saving(tower, capacity),
  }

  @placement.clear(site)
  @replay.fit(tower, capacity)
  _ = @changed.add(tower)
  move
}

// The banks in the store, weakest first, with what each can be relied on for.
pub fn Draft.store(self) -> List<(Name, Joules)> {
  claim every (bank, capacity) in result { @fleet.limits.get(bank)?.dependable() == capacity }

  placed = @placement.placed_banks()
  @fleet.limits
    .filter_map((bank, limits) => if placed.has(bank) { none } else { (bank, limits.dependable()) })
    .sorted_by(pair => pair.1)
}

// Sends the banks that are waiting, and then whatever else in the store would help. Each bank that
// comes out joins the store, and may be sent on in its turn.
fn Draft.reuse(edit self, take waiting: List<Transfer>) -> List<Reuse> {
  claim every reuse in result { is_modest(reuse, @fleet, @replay) }
  claim saved_by_reuses(result) == loss(old @replay) - loss(@replay)

  var reuses = List<Reuse>()
  loop {
    invariant every reuse in reuses {
      @changed.has(reuse.move.tower) and is_modest(reuse, @fleet, @replay)
    }

    invariant saved_by_reuses(reuses) == loss(old @replay) - loss(@replay)

    Transfer { bank, tower, .. } = @next_transfer(edit waiting) else return reuses
    if @changed.has(tower) { panic("no site is given a bank twice") }
    reuses.push(Reuse { bank, move: @fit(tower, @fleet.limits[bank].dependable()) })
    @placement.install(bank, @fleet.network.towers[tower].name) catch _ {
      panic("a bank in the store is at no site")
    }
  }
}

// Takes the waiting bank that saves the most, of those that are in the store by now. Once none
// saves anything, it finds where the strongest bank in the store would save the most, and proposes
// the weakest that does as well there.
fn Draft.next_transfer(self, edit waiting: List<Transfer>) -> Transfer? {
  placed = @placement.placed_banks()
  savings = waiting.map(transfer => {
    if placed.has(transfer.bank) { 0 } else { @replay.saving(transfer.tower, transfer.capacity) }
  })

  if savings.find_max_by(saving => saving) is some(best) and savings[best] > 0 {
    return waiting.remove(best)
  }

  waiting.clear()
  store = @store()
  (_, strongest) = try store.last()
  (tower, saving) = try @best_site(strongest)
  (bank, capacity) = store.first_where(pair => @replay.saving(tower, pair.1) == saving)
    else panic("the strongest bank saves that much")

  Transfer { bank, capacity, tower }
}

// The tower where a bank would save the most, and how much. No site is given a bank twice.
fn Draft.best_site(self, capacity: Joules) -> (Size, Int)? {
  claim if result is some((tower, saving)) {
    not @changed.has(tower) and saving == saved_with(@replay, tower, capacity) > 0
  }

  claim @saves_at_most(capacity, result?.1 else 0, @replay.capacities.size)

  var best: (Size, Int)? = none
  for tower, current in @replay.capacities {
    invariant @saves_at_most(capacity, best?.1 else 0, tower)

    if capacity <= current or @changed.has(tower) { continue }
    saving = @replay.saving(tower, capacity)
    if saving > (best?.1 else 0) { best = (tower, saving) }
  }

  best
}

// Of the first `count` towers, none that still has a weaker bank would save more with this one.
spec fn Draft.saves_at_most(self, capacity: Joules, most: Int, count: Int) -> Bool {
  every tower in 0..count {
    if @replay.capacities[tower] < capacity and not @changed.has(tower) {
      saved_with(@replay, tower, capacity) <= most
    }
  }
}

fn Draft.spares(self) -> List<Spare> {
  claim every spare in result { is_enough(spare, @fleet, @replay) }

  towers = List.filled_by(@replay.down.size, tower => Size(tower))
  had_cuts = towers.filter(tower => not @replay.down_with(tower, 0).is_empty())
  @store()
    .reversed()
    .map(((bank, capacity)) => Spare { bank, enough_for: @kept_up(had_cuts, capacity) })
}

// Those of these towers that a bank of this capacity would have kept up through every cut.
fn Draft.kept_up(self, towers: [Size], capacity: Joules) -> List<Size> {
  claim every tower in result { @replay.down_with(tower, capacity).is_empty() }

  towers.filter(tower => @replay.down_with(tower, capacity).is_empty())
}
