// Replays the recent cuts across the network, to see what other banks would have changed.
import ./capacity { Limits }
import ./downtime { Downtime }
import ./fleet { Fleet }
import ./network { Network, is_cut_off }
import ./timeline { Stretch }
import ./units { Joules, Seconds }

// When a site would have been down, had it begun these stretches with a full bank of this capacity.
pub fn simulate_site(stretches: [Stretch], capacity: Joules) -> Downtime {
  var down = Downtime.new(), charge: Int = capacity
  for stretch in stretches {
    match stretch.supply {
      :charging(charger) => {
        stored = units.stored(charger, stretch.duration())
        charge = min(charge + (stored.least + stored.most) / 2, capacity)
      }
      :battery(load) | :down(load) => {
        needed = load * stretch.duration()
        if needed > charge { down.add(stretch.start + charge / load, stretch.end) }
        charge = max(charge - needed, 0)
      }
      :ran_out => {}
      :unknown => charge = capacity  // A gap in the log is never held against a bank.
    }
  }

  down
}

// Each list has an item for each of the network's towers.
pub type Replay {
  pub readonly network: Network,
  pub readonly stretches: List<List<Stretch>>,
  pub readonly capacities: List<Joules>,
  pub readonly down: List<Downtime>,  // For want of its own power.
  pub readonly out: List<Downtime>,   // For want of its own or a relay's.
}
  claim @down.size == @network.towers.size and @out.size == @down.size
  claim every tower in 0..@out.size {
    every second: Int {
      @out[tower].has(second) == is_cut_off(@network.towers, @down, tower, second)
    }
  }

// Replays the log from `start`. `assumed` picks a capacity from within a bank's limits.
pub fn Replay.new(fleet: Fleet, start: Seconds, assumed: fn(Limits) -> Joules) -> Replay {
  towers = fleet.network.towers
  stretches = towers.map(tower => fleet.timelines[tower.name].between(start, units.end_of_time))
  capacities: List<Joules> = towers.map(tower => {
    if fleet.placement.bank_at(tower.name) is some(bank) { assumed(fleet.limits[bank]) } else { 0 }
  })

  down = List.filled_by(towers.size, tower => simulate_site(stretches[tower], capacities[tower]))
  out = fleet.network.out_of_service(down)
  Replay { network: fleet.network, stretches, capacities, down, out }
}

// The service that was lost, in tower-seconds.
pub fn Replay.lost(self) -> Int { @out.sum(downtime => downtime.seconds()) }

pub fn Replay.down_with(self, tower: Size, capacity: Joules) -> Downtime {
  simulate_site(@stretches[tower], capacity)
}

pub fn Replay.fit(edit self, tower: Size, capacity: Joules) {
  @capacities[tower] = capacity
  @down[tower] = simulate_site(@stretches[tower], capacity)
  @out = @network.out_of_service(@down)
}

// How much `lost` would fall by if this bank were fitted. It's negative for a change for the worse.
pub fn Replay.saving(self, tower: Size, capacity: Joules) -> Int {
  down = @down_with(tower, capacity)
  out = if @network.towers[tower].relay is some(relay) { down.union(@out[relay]) } else { down }
  var saved = 0, pending: List<(Size, Downtime)> = [(tower, out)]
  while pending.pop() is some((next, next_out)) {
    if next_out == @out[next] { continue }
    saved += @out[next].seconds() - next_out.seconds()
    for dependent in @network.dependents[next] {
      pending.push((dependent, @down[dependent].union(next_out)))
    }
  }

  saved
}
