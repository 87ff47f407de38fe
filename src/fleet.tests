import ./helpers { commission, cut, equipped, fleet_of, hour, install, row }

// The limits in Wh of x, a 10 kWh bank that starts at A.
fn limits_after(rows: [Text]) -> (Int, Int) {
  start: List<Text> = [equipped("A", "x"), commission("B")]
  limits = fleet_of("A, B,", "x,10000 y,10000", start + rows).limits["x"]
  (limits.at_least / 3600, limits.at_most / 3600)
}

test "a bank that no cut has tried could hold anything up to its rating" {
  expect limits_after([]) == (0, 10_000)
}

test "a survived cut sets a minimum, and a shutdown from full sets both limits" {
  expect limits_after([cut("A", 20, 22)]) == (1900, 10_000)
  expect limits_after([cut("A", 20, 30, shutdown: 22)]) == (1900, 2100)
}

test "a quick shutdown after an hour's recharge doesn't condemn the bank" {
  expect limits_after([cut("A", 20, 27), cut("A", 28, 35, shutdown: 30)]) == (6650, 8450)
}

// The limits in Wh of a bank that's fitted at a 12,000 W charger. It's on the mains for so many
// seconds, and then carries 1,000 W for two hours.
fn limits_at_large_charger(rated_wh: Int, seconds: Int) -> (Int, Int) {
  limits = fleet_of("A,", "x,{rated_wh}", [
    install(0, "A", "x") + row(0, "A,load,1000") + row(0, "A,charger,12000") + row(0, "A,mains_on"),
    row(seconds, "A,mains_off") + row(seconds + 2 * hour, "A,shutdown"),
    row(seconds + 3 * hour, "A,mains_on"),
  ]).limits["x"]

  (limits.at_least / 3600, limits.at_most / 3600)
}

test "however large its charger, a bank is only sure to be full after four hours" {
  expect limits_at_large_charger(4800, 50 * 60) == (1900, 4800)
  expect limits_at_large_charger(4800, 3 * hour) == (1900, 3300)
  expect limits_at_large_charger(each(4800, 4801), 4 * hour) == (1900, 2100)
}

test "a shutdown from full measures a bank that lasted longer than it did before" {
  second = row(99 * hour, "A,mains_off") + row(99 * hour + 4 * 60, "A,shutdown")
  expect limits_after([cut("A", 20, 25), row(20 * hour + 3 * 60, "A,shutdown"), second]) == (63, 70)
}

test "a bank takes its limits with it, and learns nothing from the site that it left" {
  moved = [cut("A", 20, 23), install(30, "A", "y"), cut("A", 50, 59, shutdown: 51)]
  expect limits_after(moved) == (2850, 10_000)
  expect limits_after(moved + [install(40, "B", "x"), cut("B", 60, 70, shutdown: 64)])
    == (3800, 4200)
}

test "a bank isn't taken to be full when it's fitted" {
  moved = [row(20 * hour, "A,remove,,x"), install(21, "B", "x"), cut("B", 21, 30, shutdown: 22)]
  expect limits_after(moved) == (950, 10_000)
}

test "pulling a bank during a cut isn't held against it" {
  expect limits_after([cut("A", 20, 30, shutdown: 21), row(21 * hour, "A,remove,,x")])
    == (950, 10_000)
}

test "a test replaces what the cuts before it showed" {
  expect limits_after([cut("A", 20, 30, shutdown: 22), row(40 * hour, ",test,6000,x")])
    == (5700, 6300)
}

test "a bank's charge is unknown when its test ends, and is followed from then" {
  expect limits_after([row(20 * hour, ",test,6000,x"), cut("A", 21, 30, shutdown: 22)])
    == (5700, 6300)
  expect limits_after([row(each(0, 13) * hour, ",test,6000,x"), cut("A", 23, 30, shutdown: 24)])
    == (950, 1050)
}

test "only the part of a cut that follows a test counts" {
  expect limits_after([cut("A", 20, 29), row(22 * hour, ",test,4000,x")]) == (6650, 10_000)
  expect limits_after([cut("A", 20, 29), row(26 * hour, ",test,4000,x")]) == (3800, 4200)
}

test "a shutdown in the second when a test ends comes before it" {
  expect limits_after([cut("A", 20, 30, shutdown: 22), row(22 * hour, ",test,6000,x")])
    == (5700, 6300)
}

test "a minimum lapses after 180 days, and a later cut can prove another" {
  weak = cut("A", 20, 30, shutdown: 23)
  expect limits_after([weak, row((20 + 180 * 24) * hour, "A,load,1000")]) == (2850, 3150)
  expect limits_after([weak, row((24 + 180 * 24) * hour, "A,load,1000")]) == (0, 3150)
  expect limits_after([weak, cut("A", 5000, 5001)]) == (950, 3150)
}

test "a generator whose start was lost may have run through earlier cuts, back to a shutdown" {
  // It started as the mains went off at hour 20, and ran on while the grid came and went.
  rows = cut("A", 20, 29) + cut("A", 30, 33) + row(32 * hour, "A,generator_off")
  expect limits_after([rows]) == (950, 10_000)
  expect limits_after([cut("A", 12, 15, shutdown: 14), rows]) == (1900, 2100)
}

test "a generator that died without a generator_off doesn't hide the cuts that follow" {
  died = cut("A", 20, 30, shutdown: 25) + row(21 * hour, "A,generator_on")
  expect limits_after([died, cut("A", 50, 60, shutdown: 52)]) == (1900, 2100)
}

test "a load that changed while the site only seemed to be down isn't taken to be the old one" {
  // The mains came back at hour 22, and the load fell.
  rows = row(20 * hour, "A,mains_off")
    + row(21 * hour, "A,shutdown")
    + row(30 * hour, "A,load,100")
    + cut("A", 40, 49)
  expect limits_after([rows]) == (0, 10_000)
  expect limits_after([rows, row(50 * hour, "A,load,100"), cut("A", 60, 69)]) == (855, 10_000)
}

test "a load that's read as the site comes back up counts from then on" {
  rows = cut("A", 20, 30, shutdown: 22) + cut("A", 50, 60, shutdown: 51)
  expect limits_after([rows, row(30 * hour, "A,load,2000")]) == (1900, 2100)
}

test "what the meter falls to as the site shuts down isn't its load" {
  rows = cut("A", 20, 30, shutdown: 22) + cut("A", 50, 60, shutdown: 52)
  expect limits_after([rows, row(22 * hour, "A,load,40"), row(30 * hour, "A,load,1000")])
    == (1900, 2100)
}

test "a dead site's reading isn't the load, even if a gap let another pass for the last one" {
  // The mains came and went at hour 23, and its mains_off was lost. The site was down until 24.
  lost = cut("A", 20, 23, shutdown: 22) + row(24 * hour, "A,mains_on")
  (time, watts) = each((24 * hour, 0), (24 * hour - 1, 0), (24 * hour - 1, 40))
  readings = row(time, "A,load,{watts}") + row(42 * hour, "A,load,40")
  later = cut("A", 40, 50, shutdown: 42) + cut("A", 70, 80, shutdown: 72)
  expect limits_after([lost, readings, later]) == (1900, 2100)
}

test "a load that's read with a repeated mains_on is believed, however low it is" {
  visit = row(24 * hour, "A,load,40") + row(24 * hour, "A,mains_on")
  expect limits_after([visit, cut("A", 40, 50, shutdown: 42)]) == (76, 84)
}

test "a bank isn't credited with the time when its site drew nothing" {
  expect limits_after([cut("A", 20, 29), row(21 * hour, "A,load,0")]) == (950, 10_000)
}

test "a second mains_off doesn't credit a flat bank with the rest of the cut" {
  rows = cut("A", 20, 31, shutdown: 21) + row(22 * hour, "A,mains_off")
  expect limits_after([rows]) == (0, 10_000)
}

test "a site's silence adds nothing to what its bank has proved" {
  last = each("load,1000", "shutdown")
  rows = row(20 * hour, "A,mains_off") + row(22 * hour, "A,{last}")
  expect limits_after([rows, row(99 * hour, "B,load,1000")]) == limits_after([rows])
}

test "a bank isn't taken to have been filled by a charger that was only read later" {
  rows = row(0, "A,load,1000") + row(0, "A,mains_on") + cut("A", 20, 30, shutdown: 22)
  fleet = fleet_of("A,", "x,10000", [install(0, "A", "x"), rows, row(40 * hour, "A,charger,2000")])
  expect fleet.limits["x"].at_most == fleet.limits["x"].rated
}

test "a bank proves nothing by a cut whose load was only read later" {
  rows =
    row(0, "A,charger,2000") + row(0, "A,mains_on") + cut("A", 20, 30, shutdown: each(none, 22))
  fleet = fleet_of("A,", "x,10000", [install(0, "A", "x"), rows, row(40 * hour, "A,load,1000")])
  expect fleet.limits["x"].at_least == 0 and fleet.limits["x"].at_most == fleet.limits["x"].rated
}

test "a dead site's meter doesn't measure its bank, even if it has given no other load" {
  rows = row(0, "A,charger,2000") + row(0, "A,mains_on") + row(each(22, 30) * hour, "A,load,20")
  cuts = cut("A", 20, 30, shutdown: 22) + cut("A", 50, 60, shutdown: 52)
  limits = fleet_of("A,", "x,10000", [install(0, "A", "x"), rows, cuts]).limits["x"]
  expect limits.at_least == 0 and limits.at_most == limits.rated
}

test "a bank at a site has to be listed, and so has the site" {
  still_there = Refusal { reason: "x is still at A, so both have to be listed" }
  expect fleet_of("A,", "", [install(0, "A", "x")]) fails still_there
  expect fleet_of("", "x,1", [install(0, "A", "x")]) fails still_there
  expect fleet_of("", "", [install(0, "A", "x"), row(hour, "A,remove,,x")]).limits.is_empty()
  expect fleet_of("", "x,1 x,2", []) fails Refusal { reason: "x is listed twice" }
}

type Percent = Int where 0 <= it <= 100
type MeterPercent = Int where 95 <= it <= 105
type ChargePercent = Int where 50 <= it <= 100
type Minutes = Int where 1 <= it <= 900
type Power = mains | generator | neither

data Period {
  power: Power,
  minutes: Minutes,
  is_busy: Bool,
  meter: MeterPercent,
  charge: ChargePercent,
  takes_any_offer: Bool = false,  // Otherwise it takes no more than half of its rating in an hour.
}

// A real bank, in hundredths of a watt-minute, with the log that its site would write.
type RealSite {
  capacity: Int,
  charge: Int,
  charger: Int,
  minute: Int = 0,
  power: Power = :mains,
  log: Text = "",
}

fn RealSite.note(edit self, cells: Str) { @log += row(@minute * 60, "A,{cells}") }

fn RealSite.live(edit self, period: Period) {
  if period.power != @power {
    if @power != :neither { @note("{@power.name}_off") }
    if period.power != :neither { @note("{period.power.name}_on") }
    @power = period.power
  }

  load = if period.is_busy { 2000 } else { 1000 }
  @note("load,{load}")
  end = @minute + period.minutes
  if @power != :neither {
    taken = if period.takes_any_offer { @charger } else { min(@charger, 5000) }
    @charge = min(@charge + taken * period.charge * period.minutes, @capacity)
  } else if @charge >= load * period.meter * period.minutes {
    @charge -= load * period.meter * period.minutes
  } else {
    @log += row(@minute * 60 + @charge * 60 / (load * period.meter), "A,shutdown")
    @charge = 0
  }

  @minute = end
}

test "a simulated bank's real capacity is always within its limits" (
  health: Percent,
  first_charge: Percent,
  periods: List<Period>,
) {
  expect_within_limits(health, first_charge, periods, 2000)
}

type Kilowatts = Int where 0 <= it <= 1000

test "a simulated bank's real capacity is within its limits at a charger of any size" (
  health: Percent,
  first_charge: Percent,
  periods: List<Period>,
  charger: Kilowatts,
) {
  expect_within_limits(health, first_charge, periods, 1000 * charger)
}

fn expect_within_limits(health: Percent, first_charge: Percent, periods: [Period], charger: Int) {
  capacity = 100 * health * 6000
  var site = RealSite { capacity, charge: capacity * first_charge / 100, charger }
  site.note("charger,{charger}")
  site.note("mains_on")
  site.live(Period { power: :mains, minutes: 1, is_busy: false, meter: 100, charge: 50 })
  for period in periods { site.live(period) }
  limits = fleet_of("A,", "x,10000", [install(0, "A", "x"), site.log]).limits["x"]

  // The log rounds each shutdown down to a whole second, in which the site draws up to 2,100 J.
  rounding = 2100 * site.log.count("shutdown")
  expect limits.at_least <= health * 100 * 3600 <= limits.at_most + rounding
}
