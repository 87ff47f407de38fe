import random
import ./allocation
import ./helpers {
  Sketches, commission, cut, equipped, fleet_of, hour, install, plan_for, reused, row, sites_of,
  sketched_fleet,
}

test "replacements are ranked by the service that they save" {
  fleet = fleet_of("A, B, C,B", "a,9000 b,9000 c,9000", [
    equipped("A") + cut("A", 20, 26, shutdown: 21),
    equipped("B") + cut("B", 20, 24, shutdown: 21),
    equipped("C"),
  ])

  plan = plan_for(fleet, 3)
  expect sites_of(fleet, plan.replacements) == ["B", "A"]
  expect plan.replacements.map(move => move.saving / 60) == [2 * 177, 297]
  expect plan.replacements[0].takes_out == "b" and plan.lost_after == 0
}

test "a bank isn't replaced for shutting down from an unknown charge" {
  rows = [commission("A"), install(20, "A", "a"), cut("A", 20, 26, shutdown: 21)]
  expect plan_for(fleet_of("A,", "a,9000", rows), 1).replacements.is_empty()
}

test "only recent cuts count" {
  fleet =
    fleet_of("A,", "a,9000", [equipped("A"), cut("A", 20, 26, shutdown: 21), cut("A", 99, 100)])
  expect plan_for(fleet, 1, days: 2).replacements.is_empty()
  expect plan_for(fleet, 1, days: 1 << 56).replacements.size == 1
}

test "a bank that comes out of one site can serve at a weaker one" {
  fleet = fleet_of("A, B, C,", "a,9000 b,9000 c,9000", [
    equipped("A") + cut("A", 20, 29, shutdown: 24),
    equipped("B") + cut("B", 20, 23, shutdown: 22) + cut("B", 40, 43, shutdown: 42),
    equipped("C") + cut("C", 20, 21, shutdown: 20),
  ])

  plan = plan_for(fleet, 1)
  expect sites_of(fleet, plan.replacements) == ["A"] and plan.lost_after == 0
  expect reused(fleet, plan) == ["a to B", "b to C"]
}

test "the weakest bank that's enough is sent, and a stronger one is kept as a spare" {
  fleet = fleet_of("A, B, C,", "a,9000 big,9000 small,9000 untried,9000", [
    equipped("A") + cut("A", 20, 23, shutdown: 21),
    commission("C"),
    row(30 * hour, ",test,8000,big") + row(30 * hour, ",test,4000,small"),
  ])

  plan = plan_for(fleet, 0)
  expect reused(fleet, plan) == ["small to A"]
  expect plan.spares.map(spare => (spare.bank, spare.enough_for.size))
    == [("big", 1), ("a", 0), ("untried", 0)]
}

test "a bank that's in doubt isn't sent anywhere" {
  fleet = fleet_of("A, B,", "a,9000 b,9000", [
    equipped("A") + cut("A", 20, 23, shutdown: 21),
    equipped("B") + cut("B", 20, 50) + row(60 * hour, "B,remove,,b"),
  ])

  expect fleet.limits["b"].doubt is :outlasted and plan_for(fleet, 0).reuses.is_empty()
}

test "a site that's given another bank isn't also listed for a test" {
  fleet = fleet_of("A,", "a,1000", [equipped("A"), cut("A", 20, 21), cut("A", 30, 39)])
  expect plan_for(fleet, 0).inspections.size == 1
  expect plan_for(fleet, 1).replacements.size == 1 and plan_for(fleet, 1).inspections.is_empty()
}

type Banks = Int where 0 <= it <= 4

type Spares = List<Banks> where it.size <= 3

test "carrying out a plan moves only banks that are free, and saves what it said" (
  sketches: Sketches,
  banks: Banks,
  spares: Spares,
) {
  fleet = sketched_fleet(sketches, spares.map(kwh => 2 * kwh))
  expect_as_said(fleet, plan_for(fleet, banks), 9000)
}

// Carries out a plan, for a fleet in which site s0 has bank b0, and so on.
fn expect_as_said(fleet: Fleet, plan: Plan, new_wh: Int) {
  var replay = Replay.new(fleet, 0, limits => limits.at_most), visited = Set<Size>()
  var store = Set.of(fleet.limits.keys()).difference(fleet.history.placement.placed_banks())
  var moves: List<(Name?, Move)> = plan.replacements.map(move => (none, move))
  for reuse in plan.reuses { moves.push((reuse.bank, reuse.move)) }

  expect plan.lost_before == replay.lost()
  for (used, move) in moves {
    before = replay.lost()
    if used is some(bank) {
      expect store.has(bank) and move.saving > 0
      _ = store.swap_remove(bank)
    }

    replay.fit(move.tower, used.map(bank => fleet.limits[bank].at_least) else units.joules(new_wh))
    expect move.saving == before - replay.lost() and visited.add(move.tower)
    old_bank = fleet.network.towers[move.tower].name.replace("s", "b")
    expect move.takes_out == old_bank and store.add(old_bank)
  }

  expect plan.lost_after == replay.lost()
  expect plan.spares.map(spare => spare.bank).sorted() == store.keys().sorted()
}

test "with no new banks, each used one goes where it saves the most, until none saves anything" (
  sketches: Sketches,
  spares: Spares,
) {
  fleet = sketched_fleet(sketches, spares.map(kwh => 2 * kwh))
  plan = plan_for(fleet, 0)
  var replay = Replay.new(fleet, 0, limits => limits.at_most)
  var waiting = List.filled_by(sketches.size, at => Size(at))
  for Reuse { bank, move } in plan.reuses {
    capacity = fleet.limits[bank].at_least
    expect waiting.all(tower => replay.saving(tower, capacity) <= move.saving)
    replay.fit(move.tower, capacity)
    waiting.retain(tower => tower != move.tower)
  }

  for spare in plan.spares {
    expect waiting.all(tower => replay.saving(tower, fleet.limits[spare.bank].at_least) <= 0)
  }
}

// What's lost if the new banks are placed first, and then the used ones one at a time. A bank from
// the store may be sent to a tower beforehand.
fn model_loss(fleet: Fleet, banks: Size, spares: Int, sent: (Text, Size)? = none) -> Int {
  var replay = Replay.new(fleet, 0, limits => limits.at_most)
  var waiting = List.filled_by(replay.down.size, at => Size(at))
  var store = List.filled_by(spares, at => "b{replay.down.size + at}")
  var moves = List<(Size, Joules)>(), before = copy replay
  if sent is some((bank, tower)) {
    store.retain(other => other != bank)
    moves.push((tower, fleet.limits[bank].at_least))
    before.fit(tower, units.joules(9000))  // So that it isn't given a new bank too.
  }

  chosen = allocation.allocate(before, banks, units.joules(9000)).towers
  moves.extend(chosen.map(tower => (tower, units.joules(9000))))
  loop {
    for (tower, capacity) in moves {
      replay.fit(tower, capacity)
      waiting.retain(other => other != tower)
      store.push(fleet.network.towers[tower].name.replace("s", "b"))
    }

    // The most saving, at the first such tower, with the weakest such bank.
    var options = List<(Int, Size, Joules, Text)>()
    for bank in store {
      capacity = fleet.limits[bank].at_least
      options.extend(waiting.map(at => (-replay.saving(at, capacity), at, capacity, bank)))
    }

    (change, tower, capacity, bank) = options.min() else return replay.lost()
    if change >= 0 { return replay.lost() }
    store.retain(other => other != bank)
    moves = [(tower, capacity)]
  }
}

test "no plan loses more than placing the new banks first, or than sparing one of them" (
  sketches: Sketches,
  banks: Banks,
  spares: Spares,
) {
  fleet = sketched_fleet(sketches, spares.map(kwh => 2 * kwh))
  plan = plan_for(fleet, banks)
  expect plan.lost_after <= model_loss(fleet, banks, spares.size)

  var renewed = Replay.new(fleet, 0, limits => limits.at_most)
  chosen = allocation.allocate(renewed, banks, units.joules(9000)).towers
  for tower in chosen { renewed.fit(tower, units.joules(9000)) }
  for tower in chosen {
    for at in 0..spares.size {
      bank = "b{sketches.size + at}"
      if renewed.down_with(tower, fleet.limits[bank].at_least) == renewed.down[tower] {
        expect plan.lost_after <= model_loss(fleet, banks, spares.size, (bank, tower))
      }
    }
  }
}

test "a used bank needn't cover the time when its site's relay is down anyway" {
  // The relay has a cut that no bank would help with, and B's longer cut falls at the end of it.
  fleet = fleet_of("A, B,A C, b,B c,B d,B", "a,9000 u,9000", [
    equipped("A") + cut("A", 20, 60),
    commission("B") + cut("B", 10, 13) + cut("B", 50, 58),
    commission("C") + cut("C", 20, 28) + row(0, ",test,4000,u"),
  ])

  plan = plan_for(fleet, 1)
  expect sites_of(fleet, plan.replacements) == ["C"] and reused(fleet, plan) == ["u to B"]
}

test "a new bank is listed first, even if it saves nothing until its relay has a stand-in" {
  fleet = fleet_of("A, B,A", "u,9000", [
    commission("A") + cut("A", 20, 23) + cut("A", 30, 33) + cut("A", 40, 43),
    commission("B") + row(hour, "B,load,2500") + cut("B", 20, 23),
    row(0, ",test,4000,u"),
  ])

  plan = plan_for(fleet, 1)
  expect sites_of(fleet, plan.replacements) == ["B"] and plan.replacements[0].saving == 0
  expect reused(fleet, plan) == ["u to A"] and plan.lost_after == 0
}

test "a site isn't left with a used bank while a new one that would save more is kept back" {
  // A's bank may hold more than a new one, but has proved less. B is cut off until A has `big`.
  fleet = fleet_of("A, B,A", "a,10000 big,30000", [
    equipped("A") + cut("A", 20, 40, shutdown: 29),
    commission("B") + cut("B", 30, 39),
    row(0, ",test,30000,big"),
  ])

  expect reused(fleet, plan_for(fleet, 0)) == ["big to A", "a to B"]
  plan = plan_for(fleet, each(1, 2))
  expect sites_of(fleet, plan.replacements) == ["B"] and reused(fleet, plan) == ["big to A"]
  expect plan.lost_after == 0 and plan.spares.map(spare => spare.bank) == ["a"]
}

// Up to eight sites whose cuts all begin at once, and up to three banks in the store. The first
// sites draw the most, hold the most and relay for the most. `padding` more are listed, with no
// rows.
fn blackout(edit rng: random.Rng, padding: Int) -> Fleet {
  var listed = List.filled_by(padding, at => "z{at},"), rows = List<Text>(), held = List<Int>()
  for at in 0..1 + rng.below(8) {
    relay = rng.below(at + 1)
    listed.push(if relay == at { "s{at}," } else { "s{at},s{relay}" })
    rows.push(equipped("s{at}", "b{at}"))
    rows.push(row(hour, "s{at},load,{500 + rng.below(6000 / (at + 1))}"))
    rows.push(cut("s{at}", 2, 5 + rng.below(4)))
    held.push(rng.below(10_000 / (at + 1)))
  }

  for _ in 0..rng.below(4) { held.push(rng.below(20_000)) }
  for at, wh in held { rows.push(row(20 * hour, ",test,{wh},b{at}")) }
  fleet_of(listed.join(" "), List.filled_by(held.size, at => "b{at},20000").join(" "), rows)
}

// Plans for a few blackouts, on networks small and large. Any used bank may be stronger than a new
// one.
fn plan_blackouts(seed: Int, check: fn(Fleet, Size, Int, Plan)) {
  var rng = random.new(seed)
  for padding in [0, 0, 0, 0, 0, 21, 21, 21] {
    fleet = blackout(edit rng, padding)
    (banks, new_wh) = (Size(1 + rng.below(6)), 1000 + rng.below(6000))
    check(fleet, banks, new_wh, plan_for(fleet, banks, new_wh: new_wh))
  }
}

test "after a blackout, a plan does what it says, and leaves no bank over that would help" (
  seed: Int,
) {
  plan_blackouts(seed, (fleet, banks, new_wh, plan) => {
    expect_as_said(fleet, plan, new_wh)
    changed = plan.replacements.map(move => move.tower) + plan.reuses.map(reuse => reuse.move.tower)
    strongest = plan.spares.map(spare => fleet.limits[spare.bank].at_least).max() else 0
    for tower in 0..fleet.network.towers.size {
      expect plan.replacements.size == banks
        or plan.replayed.saving(tower, units.joules(new_wh)) <= 0
      expect changed.has(tower) or plan.replayed.saving(tower, strongest) <= 0
    }
  })
}

test "after a blackout, new banks never make a plan lose more than it does with none" (seed: Int) {
  plan_blackouts(seed, (fleet, _, new_wh, plan) => {
    without = plan_for(fleet, 0, new_wh: 0)
    expect plan.lost_after <= without.lost_after
    expect plan_for(fleet, 0, new_wh: new_wh).reuses == without.reuses
  })
}
