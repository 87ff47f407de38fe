import ./helpers {
  Sketches, commission, cut, equipped, fleet_of, hour, install, row, sketched_fleet,
}

fn kwh(amount: u8) -> Joules { units.joules(1000 * Int(amount)) }

fn lost_hours(rows: [Text], capacity: u8, start: Seconds = 0) -> Int {
  fleet = fleet_of("A,", "x,99000", [equipped("A", "x"), rows.join("")])
  Replay.new(fleet, start, _ => kwh(capacity)).lost() / hour
}

test "a site is down for the part of a cut that its bank can't cover" {
  expect lost_hours([cut("A", 10, 15)], 2) == 3
  expect lost_hours([cut("A", 10, 15)], 5) == 0
}

test "a better bank is tried on the whole cut, and not only on what the real one survived" {
  expect lost_hours([cut("A", 10, 20, shutdown: 11)], 6) == 4
}

test "a large bank is no help if there's no time to recharge it" {
  expect lost_hours([cut("A", 10, 30), cut("A", 32, 42)], 20) == 7
}

test "a generator ends the drain" {
  expect lost_hours([cut("A", 10, 20), row(13 * hour, "A,generator_on")], 2) == 1
}

test "a gap isn't replayed, and the bank is full after it" {
  expect lost_hours([cut("A", 10, 12), row(12 * hour + 60, "A,mains_off"), cut("A", 30, 32)], 2)
    == 0
}

test "cuts before the start aren't replayed" {
  expect lost_hours([cut("A", 10, 15), cut("A", 30, 34)], 2, start: 20 * hour) == 2
}

test "a site with no bank is down for every cut, and takes the towers behind it down too" {
  fleet = fleet_of("A, B,A", "", [commission("A"), cut("A", 10, 15)])
  expect Replay.new(fleet, 0, limits => limits.at_most).lost() == 10 * hour
}

type Capacity = u8 where it <= 12

// Goes through the days in steps of five minutes. A site draws a unit of charge in each step, or
// stores three in every two.
fn model_lost_steps(sketches: Sketches, capacity: Capacity) -> Int {
  full = Int(capacity) * 12
  var charges = List.filled(sketches.size, full), lost = 0
  for step in 0..50 * 12 {
    var serving = List<Bool>()
    for at, sketch in sketches {
      var is_cut = false
      for day, (start, length) in sketch.cuts {
        if 0 <= step / 12 - (1 + day * 16 + start) <= length { is_cut = true }
      }

      is_up = not is_cut or charges[at] > 0
      charges[at] = if is_cut {
        max(charges[at] - 1, 0)
      } else {
        min(charges[at] + if step % 2 == 0 { 1 } else { 2 }, full)
      }

      relay = sketch.relay % (at + 1)
      serving.push(is_up and (relay == at or serving[at - 1 - relay]))
    }

    lost += serving.count(is_serving => not is_serving)
  }

  lost
}

test "the lost time matches a count that steps through the days" (
  sketches: Sketches,
  capacity: Capacity,
) {
  replay = Replay.new(sketched_fleet(sketches), 0, _ => kwh(capacity))
  expect replay.lost() == model_lost_steps(sketches, capacity) * 300
}

test "a saving is what fitting the bank would save, and a larger bank never loses more" (
  sketches: Sketches,
  capacity: Capacity,
) {
  before = Replay.new(sketched_fleet(sketches), 0, limits => limits.at_most)
  for tower in 0..sketches.size {
    var after = copy before
    after.fit(tower, kwh(capacity))
    expect before.saving(tower, kwh(capacity)) == before.lost() - after.lost()
    expect kwh(capacity) < before.capacities[tower] or after.lost() <= before.lost()
  }
}

// The minutes that a bank of 6 kWh loses at a site that's given this charger.
fn lost_with_charger(rows: [Text], watts: Watts) -> Int {
  fleet = fleet_of("A, B,A", "x,6000", [install(0, "A", "x"), rows.join("")])
  before = Replay.new(fleet, 0, limits => limits.at_most)
  var after = copy before
  after.fit_charger(0, watts)
  expect before.charger_saving(0, watts) == before.lost() - after.lost()
  after.down[0].seconds() / 60
}

test "a bank stores three quarters of a new charger's offer, from the mains or a generator" {
  rows = each(
    cut("A", 10, 16) + cut("A", 17, 23),
    cut("A", 10, 23) + row(16 * hour, "A,generator_on") + row(17 * hour, "A,generator_off"),
  )

  expect lost_with_charger([commission("A"), rows], 0) == 270
  expect lost_with_charger([commission("A"), rows], 4000) == 180
}

test "a reading that was higher than the new charger's offer still counts" {
  readings = row(0, "A,charger,4000") + row(17 * hour, "A,charger,400")
  rows = [row(0, "A,load,1000"), readings, cut("A", 10, 16), cut("A", 18, 24)]
  expect lost_with_charger(rows, 2000) == 90
}

test "before the first charger reading, a bank is offered that, or a new charger's if it's higher" {
  (first, new_charger, minutes) =
    each((400, 0, 342), (0, 0, 360), (400, 2000, 270), (4000, 2000, 180))
  readings = row(30 * hour, "A,charger,{first}") + row(40 * hour, "A,charger,1000")
  rows = [row(0, "A,load,1000"), readings, cut("A", 10, 16), cut("A", 17, 23)]
  expect lost_with_charger(rows, Watts(new_charger)) == minutes
}

test "with no charger reading at all, a bank is full after any power" {
  expect lost_with_charger([row(0, "A,load,1000"), cut("A", 10, 16), cut("A", 17, 23)], 0) == 0
}
