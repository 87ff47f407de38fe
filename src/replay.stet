// Replays the recent cuts across the network, to see what other banks or chargers would change.
part lemmas/replay

import ./capacity { Limits }
import ./charging
import ./downtime { Downtime }
import ./fleet { Fleet }
import ./network { Network, Tower, counts_once, is_cut_off, is_outage_of, lost_at, lost_service }
import ./timeline { Stretch }
import ./units { Joules, Seconds, Watts }

spec fn is_cut_at(stretch: Stretch, second: Int) -> Bool {
  stretch.supply is :battery(_) | :down(_) and stretch.start <= second < stretch.end
}

// When a site would have been down, had it begun these stretches with a full bank of this capacity.
// `new_charger` is the least that the bank is offered while there's power. If it `fills_at_once`,
// any power at all fills it, so it begins every cut full.
pub fn simulate_site(
  stretches: [Stretch],
  capacity: Joules,
  new_charger: Watts,
  fills_at_once: Bool = false,
) -> Downtime {
  proved require timeline.are_in_order(stretches)
  claim never panics

  // No time is lost while the site has power, or in a gap in the log.
  claim every second: Int {
    if result.has(second) {
      any stretch in stretches { is_cut_at(stretch, second) }
    }
  }

  var down = Downtime.new(), charge: Int = capacity
  for done, stretch in stretches {
    invariant 0 <= charge <= capacity
    invariant done == stretches.size or down.latest_start() <= stretches[done].start

    match stretch.supply {
      :charging(_) if fills_at_once => charge = capacity
      :charging(charger) => {
        stored = charging.stored_in_replay(max(charger, new_charger), stretch.duration())
        charge = min(charge + stored, capacity)
      }
      :battery(load) | :down(load) => {
        needed = load * stretch.duration()
        if needed > charge { down.add(stretch.start + charge / load, stretch.end) }
        charge = max(charge - needed, 0)
      }
      :ran_out => {}
      :early(_) | :unknown => charge = capacity  // A gap in the log is never held against a bank.
    }
  }

  down
}

// Each list has an item for each of the network's towers.
pub type Replay {
  pub readonly network: Network,
  pub readonly stretches: Frozen<List<List<Stretch>>>,  // Every copy of a replay shares these.
  pub readonly capacities: List<Joules>,
  pub readonly new_chargers: List<Watts>,  // It's 0 for a site that keeps its old one.
  pub readonly down: List<Downtime>,       // For want of its own power.
  pub readonly out: List<Downtime>,        // For want of its own or a relay's.
}
  claim @down.size == @network.towers.size and @out.size == @down.size
  claim every tower in 0..@out.size {
    every second: Int {
      @out[tower].has(second) == is_cut_off(@network.towers, @down, tower, second)
    }
  }

  // Each tower's downtime is what its own cuts do to the bank and charger that it has now.
  claim @stretches.size == @down.size and @capacities.size == @down.size
  claim @new_chargers.size == @down.size
  claim every stretches in @stretches { timeline.are_in_order(stretches) }
  claim every tower in 0..@down.size {
    @down[tower] == simulate_site(@stretches[tower], @capacities[tower], @new_chargers[tower])
  }

// Replays the log from `start`. `assumed` picks a capacity from within a bank's limits.
pub fn Replay.new(fleet: Fleet, start: Seconds, assumed: fn(Limits) -> Joules) -> Replay {
  claim every at, tower in fleet.network.towers {
    fleet.timelines.get(tower.name) is some(site)
      and result.stretches.get(at) == site.to_replay(start, fleet.now)
  }

  towers = fleet.network.towers
  stretches = towers.map(tower => fleet.timelines[tower.name].to_replay(start, fleet.now))
  prove every at in 0..towers.size { timeline.are_in_order(stretches[at]) }
  capacities: List<Joules> = towers.map(tower => {
    if fleet.history.placement.bank_at(tower.name) is some(bank) {
      assumed(fleet.limits[bank])
    } else {
      0
    }
  })

  new_chargers = List.filled(towers.size, Watts(0))
  down = List.filled_by(towers.size, tower => simulate_site(stretches[tower], capacities[tower], 0))
  out = fleet.network.out_of_service(down)
  Replay {
    network: fleet.network,
    stretches: Frozen.of(stretches),
    capacities,
    new_chargers,
    down,
    out,
  }
}

// The service that was lost, in tower-seconds.
pub fn Replay.lost(self) -> Int {
  claim result == lost_service(@network.towers, @down)

  prove every tower in 0..@out.size {
    @out[tower].count(units.end_of_time) == lost_at(@network.towers, @down, tower)
  }

  @out.sum(downtime => downtime.seconds())
}

pub fn Replay.down_with(self, tower: Size, capacity: Joules) -> Downtime {
  simulate_site(@stretches[tower], capacity, @new_chargers[tower])
}

pub fn Replay.down_with_charger(self, tower: Size, watts: Watts) -> Downtime {
  simulate_site(@stretches[tower], @capacities[tower], watts)
}

// When a tower would be down even if its bank had been full as each cut began.
pub fn Replay.down_from_full(self, tower: Size) -> Downtime {
  simulate_site(@stretches[tower], @capacities[tower], @new_chargers[tower], fills_at_once: true)
}

pub fn Replay.fit(edit self, tower: Size, capacity: Joules) {
  @equip(tower, capacity, @new_chargers[tower])
}

pub fn Replay.fit_charger(edit self, tower: Size, watts: Watts) {
  @equip(tower, @capacities[tower], watts)
}

fn Replay.equip(edit self, tower: Size, capacity: Joules, new_charger: Watts) {
  claim identical(@network, old @network) and @stretches == old @stretches
  claim @capacities == (old @capacities).with_item_at(tower, capacity)
  claim @new_chargers == (old @new_chargers).with_item_at(tower, new_charger)
  claim @down == (old @down).with_item_at(tower, @down[tower])

  @capacities[tower] = capacity
  @new_chargers[tower] = new_charger
  @down[tower] = simulate_site(@stretches[tower], capacity, new_charger)

  // Only this tower and those behind it are out at different times.
  var is_redone = List.filled(@out.size, false)
  for at in tower..@out.size {
    invariant every each in 0..at { is_outage_of(@out[each], @network.towers, @down, each) }
    invariant every each in 0..@out.size {
      if is_redone[each] { each < at } else { @out[each] == (old @out)[each] }
    }

    relay = @network.towers[at].relay
    if at == tower or (relay is some(above) and is_redone[above]) {
      @out[at] = if relay is some(above) { @down[at].union(@out[above]) } else { @down[at] }
      is_redone[at] = true
    }
  }
}

// How much `lost` would fall by if this bank were fitted. It's negative for a change for the worse.
pub fn Replay.saving(self, tower: Size, capacity: Joules) -> Int {
  require tower < @down.size
  claim result
    == lost_service(@network.towers, @down)
      - lost_service(@network.towers, @down.with_item_at(tower, @down_with(tower, capacity)))

  @saving_if_down(tower, @down_with(tower, capacity))
}

pub fn Replay.charger_saving(self, tower: Size, watts: Watts) -> Int {
  @saving_if_down(tower, @down_with_charger(tower, watts))
}

// How much `lost` would fall by if this tower were down at these times instead.
fn Replay.saving_if_down(self, tower: Size, down: Downtime) -> Int {
  require tower < @down.size
  claim result
    == lost_service(@network.towers, @down)
      - lost_service(@network.towers, @down.with_item_at(tower, down))

  spec towers = @network.towers
  spec after = @down.with_item_at(tower, down)
  proof same_in_front(towers, @down, tower, down)
  out = if @network.towers[tower].relay is some(relay) { down.union(@out[relay]) } else { down }
  prove is_outage_of(out, towers, after, tower)

  // The towers whose loss has been counted again.
  spec var counted = SpecSet<Int>()
  var saved = 0, pending: List<(Size, Downtime)> = [(tower, out)]
  loop {
    invariant saved == gain(towers, @down, after, counted)
    invariant every at, item in pending {
      tower <= item.0 < towers.size
        and not counted.has(item.0)
        and is_outage_of(item.1, towers, after, item.0)
        and is_due(towers, tower, counted, item.0)
        and every earlier in pending[..at] { earlier.0 != item.0 }
    }

    invariant every each in 0..towers.size {
      (if counted.has(each) { each >= tower and is_due(towers, tower, counted, each) })
        and (if is_due(towers, tower, counted, each) {
          counted.has(each)
            or is_outage_of(@out[each], towers, after, each)
            or any item in pending { item.0 == each }
        })
    }

    (next, next_out) = pending.pop() else break
    if next_out == @out[next] { continue }
    proof counts_once(@out[next], towers, @down, next)
    proof counts_once(next_out, towers, after, next)
    proof gain_grows(towers, @down, after, counted, next)
    saved += @out[next].seconds() - next_out.seconds()
    spec counted = counted.with_key(next)
    spec before = pending
    for done, dependent in @network.dependents[next] {
      invariant pending.size == before.size + done and pending[..before.size] == before
      invariant every at in 0..done {
        pending[before.size + at].0 == @network.dependents[next][at]
          and is_outage_of(
            pending[before.size + at].1,
            towers,
            after,
            @network.dependents[next][at],
          )
      }

      pending.push((dependent, @down[dependent].union(next_out)))
    }
  }

  proof all_is_counted(self, tower, after[tower], counted)
  saved
}
