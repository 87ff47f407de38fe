// Simulates a small region whose banks fade, move and are tested, and compares the limits that are
// learned from its log with what the banks really hold.
import random { Rng }
import ./capacity { Limits }
import ./fleet { Fleet }
import ./helpers { commission, cut, equipped, fleet_of, hour, row }

const day = 24 * hour
const rated = 10_000 * 3600

// Time moves in ticks, and every amount of energy is a multiple of 60 kJ. So a bank always runs out
// on a whole second, and the limits can be checked with no allowance for rounding.
const tick = 20 * 60
const energy_step = 180_000

data Reading { time: Int, joules: Int }

type RealBank {
  name: Text,
  capacities: List<Reading>,  // Each holds from just after its time.
  charge: Int,
  tested_at: Int = -1,
  // What the log should show: the cuts that it survived since its last test or shutdown, and the
  // test and the shutdowns from full that measured it.
  survived: List<Reading> = [],
  measured: List<Reading> = [],
  offered_since_cut: Int = 0,
  metered_since_full: Int? = none,
}

fn RealBank.capacity(self) -> Int { @capacities[@capacities.size - 1].joules }

fn RealBank.capacity_at(self, time: Int) -> Int {
  @capacities.last_where(reading => reading.time < time)?.joules else @capacities[0].joules
}

// The capacity that goes may or may not take its charge with it.
fn RealBank.fade(edit self, edit rng: Rng, now: Int) {
  lost = energy_step * rng.below(@capacity() / energy_step / 3 + 1)
  @capacities.push(Reading { time: now, joules: @capacity() - lost })
  @charge = if rng.chance(0.5) { min(@charge, @capacity()) } else { max(@charge - lost, 0) }
}

// A bank that's moved or tested may be left with any charge.
fn RealBank.handle(edit self, edit rng: Rng) {
  @charge = energy_step * rng.below(@capacity() / energy_step + 1)
  @offered_since_cut = 0
  @metered_since_full = none
}

type RealSwitch { name: Text, is_on: Bool, was_lost: Bool = false }

type RealSite {
  name: Text,
  bank: Size? = none,
  mains: RealSwitch = RealSwitch { name: "mains", is_on: true },
  generator: RealSwitch = RealSwitch { name: "generator", is_on: false },
  load: Int = 1000,
  charger: Int = 2000,
  down_since: Int? = none,
  seems_up: Bool = false,  // It's down, but a flicker's mains_off was lost.
  last_row: Int = 0,
  last_reading: Int = 0,
  loss: F64 = 0.0,  // The chance that a mains or a generator row is lost.
  log: Text,
}

fn RealSite.note(edit self, time: Int, cells: Str) {
  @log += row(time, "{@name},{cells}")
  @last_row = time
}

fn RealSite.has_power(self) -> Bool { @mains.is_on or @generator.is_on }

// Returns the event, unless its row is lost. Two in a row are never lost, since that leaves a log
// that another history would have written too.
fn RealSwitch.flip(edit self, is_lost: Bool) -> Text? {
  @is_on = not @is_on
  @was_lost = is_lost and not @was_lost
  if @was_lost { none } else { "{@name}_{if @is_on { "on" } else { "off" }}" }
}

fn RealSite.flip_mains(edit self, edit rng: Rng, now: Int) {
  if @mains.flip(rng.chance(@loss)) is some(event) { @note(now, event) }
}

fn RealSite.flip_generator(edit self, edit rng: Rng, now: Int) {
  if @generator.flip(rng.chance(@loss)) is some(event) { @note(now, event) }
}

// The rows of one instant have no order, so a flicker can't show that an earlier row was lost.
fn RealSite.flicker(edit self, edit rng: Rng, now: Int) {
  if @mains.was_lost {
    for event in ["mains_off", "mains_on"] { @note(now, event) }
  } else {
    for _ in 0..2 { @flip_mains(edit rng, now) }
    @seems_up = @down_since is not none and @mains.was_lost
  }
}

// A meter gives one reading in a second at most.
fn RealSite.read_meter(edit self, now: Int, watts: Int) {
  @note(now, "load,{watts}")
  @last_reading = now
}

fn RealSite.change_load(edit self, now: Int, watts: Int) {
  @load = watts
  @read_meter(now, watts)
}

// The meter goes on reading while the site is off. It may do so as the site goes down or comes up.
fn RealSite.read_standby(edit self, edit rng: Rng, now: Int) {
  if @last_reading != now and rng.chance(0.3) { @read_meter(now, 40 * rng.below(2)) }
}

fn RealSite.change(edit self, edit rng: Rng, now: Int) {
  if @down_since is none and rng.chance(0.3) {
    @change_load(now, if rng.chance(0.1) { 0 } else { 1000 * (1 + rng.below(2)) })
  }

  if rng.chance(0.1) {
    @charger = 1000 * (1 + rng.below(4))
    @note(now, "charger,{@charger}")
  }

  if rng.chance(0.5) {
    @flip_mains(edit rng, now)
  } else if rng.chance(0.1) {
    @flicker(edit rng, now)
  }

  if rng.chance(if @generator.is_on { 0.6 } else if @mains.is_on { 0.02 } else { 0.2 }) {
    @flip_generator(edit rng, now)
  }

  if @down_since is none { return }

  // A reading with a repeated mains_on, at a site that the log has up, can't be told from a
  // visit's.
  is_like_a_visit = @seems_up and @mains.is_on
  if @has_power() {
    (@down_since, @seems_up) = (none, false)
    if @last_reading != now and rng.chance(0.3) { @change_load(now, 1000 * (1 + rng.below(2))) }
  }

  if not is_like_a_visit { @read_standby(edit rng, now) }
}

fn RealSite.shut_down(edit self, edit rng: Rng, time: Int) {
  @note(time, "shutdown")
  @read_standby(edit rng, time)
  @down_since = time
}

fn RealSite.recharge(self, edit bank: RealBank, percent: Int, seconds: Int) {
  bank.charge = min(bank.charge + @charger * seconds * percent / 100, bank.capacity())
  bank.offered_since_cut += @charger * seconds
  bank.metered_since_full = if bank.offered_since_cut >= 2 * rated { 0 } else { none }
}

fn RealSite.discharge(edit self, edit rng: Rng, edit bank: RealBank, now: Int, seconds: Int) {
  per_tick = @load * tick * (95 + 5 * rng.below(3)) / 100
  is_enough = bank.charge >= per_tick * seconds / tick
  lasted = if is_enough {
    seconds
  } else {
    bank.charge / per_tick * tick + min(bank.charge % per_tick / @load, tick)
  }

  bank.charge = max(bank.charge - per_tick * seconds / tick, 0)
  bank.offered_since_cut = 0
  bank.metered_since_full = bank.metered_since_full.map(joules => joules + @load * lasted)
  if @load == 0 { bank.metered_since_full = none }  // The log can't tell that from a dead meter.
  if is_enough {
    if @last_row == now or bank.tested_at == now {
      bank.survived.push(Reading { time: now, joules: @load * seconds })
    }

    return
  }

  @shut_down(edit rng, now + lasted)
  bank.survived.clear()
  if bank.metered_since_full is some(joules) {
    bank.measured.push(Reading { time: now + lasted, joules })
  }
}

type Region { rng: Rng, sites: List<RealSite>, banks: List<RealBank>, now: Int = 0, log: Text = "" }

fn Region.new(seed: Int) -> Region {
  var rng = random.new(seed)
  sites = ["A", "B"].map(name => RealSite { name, log: commission(name) })
  banks = ["x", "y", "z"].map(name => {
    joules = energy_step * rng.below(rated / energy_step + 1)
    RealBank { name, capacities: [Reading { time: 0, joules }], charge: 0 }
  })

  var region = Region { rng, sites, banks }
  for at in 0..sites.size { region.fit(at, at) }
  region
}

fn Region.take_out(edit self, site: Size) {
  bank = @sites[site].bank.take() else return
  @banks[bank].measured.retain(reading => reading.time != @now)
}

fn Region.fit(edit self, site: Size, bank: Size) {
  for at in 0..@sites.size {
    if @sites[at].bank == bank {
      @log += row(@now, "{@sites[at].name},remove,,{@banks[bank].name}")
      @take_out(at)
    }
  }

  @take_out(site)
  @log += row(@now, "{@sites[site].name},install,,{@banks[bank].name}")
  @sites[site].bank = bank
  @banks[bank].handle(edit @rng)
}

fn Region.test_bank(edit self, at: Size) {
  edit bank = @banks[at]
  held = bank.capacity() / 3600
  wh = [(held * 100).ceil_div(105), held, held * 100 / 95][@rng.below(3)]
  @log += row(@now, ",test,{wh},{bank.name}")
  bank.handle(edit @rng)
  bank.tested_at = @now
  bank.survived.clear()
  bank.measured = [Reading { time: -1, joules: wh * 3600 }]
}

fn Region.wait(edit self, seconds: Int) {
  for edit site in @sites {
    if site.bank is some(at) {
      if site.has_power() {
        site.recharge(edit @banks[at], 50 + 25 * @rng.below(3), seconds)
      } else if site.down_since is none {
        site.discharge(edit @rng, edit @banks[at], @now, seconds)
      }
    } else if not site.has_power() and site.down_since is none and site.load > 0 {
      site.shut_down(edit @rng, @now)
    }
  }

  @now += seconds
}

type Steps = Int where 0 <= it <= 120

fn Region.live(edit self, steps: Steps, can_fade: Bool) {
  @wait(tick)
  for _ in 0..steps {
    for edit site in @sites { site.change(edit @rng, @now) }
    if @rng.chance(0.08) { @fit(@rng.below(@sites.size), @rng.below(@banks.size)) }
    if @rng.chance(0.04) { @test_bank(@rng.below(@banks.size)) }
    if can_fade and @rng.chance(0.15) { @banks[@rng.below(@banks.size)].fade(edit @rng, @now) }
    @wait(if @rng.chance(0.08) { day * (1 + @rng.below(90)) } else { tick * (1 + @rng.below(30)) })
  }

  for edit site in @sites { site.note(@now, "charger,{site.charger}") }
}

fn Region.learned(self) -> Fleet {
  fleet_of("A, B,", "x,10000 y,10000 z,10000", @sites.map(site => site.log) + [@log])
}

// Rule 3 in NOTES.md.
fn RealBank.expect_within(self, limits: Limits, now: Int) {
  then = @capacity_at(max(now - 180 * day, @tested_at))
  expect @capacity() <= limits.at_most
  expect limits.at_least <= then
  expect limits.doubt is none or (limits.doubt is :fell_short and @capacity() < then)
}

// Limits of 0 and the rating would always hold the truth, and be of no use.
fn RealBank.expect_learned(self, limits: Limits, now: Int) {
  for reading in @survived {
    if reading.time >= now - 180 * day { expect limits.at_least * 100 >= reading.joules * 95 }
  }

  for reading in @measured { expect limits.at_most * 100 <= reading.joules * 105 }
}

test "banks that move, fade and are tested keep within limits that their cuts have narrowed" (
  seed: Int,
  steps: Steps,
  can_fade: Bool,
) {
  var region = Region.new(seed)
  region.live(steps, can_fade)
  fleet = region.learned()
  expect fleet.timelines.all((_, site) => site.gaps.is_empty())
  for bank in region.banks {
    bank.expect_within(fleet.limits[bank.name], region.now)
    bank.expect_learned(fleet.limits[bank.name], region.now)
  }
}

test "a site whose log begins with no load misleads no limit, whenever its meter is first read" (
  seed: Int,
  steps: Steps,
  can_fade: Bool,
) {
  var region = Region.new(seed)
  for edit site in region.sites {
    site.log = site.log.replace(row(0, "{site.name},load,1000"), "")
  }

  region.live(steps, can_fade)
  fleet = region.learned()
  for bank in region.banks { bank.expect_within(fleet.limits[bank.name], region.now) }
}

test "a lost mains or generator row misleads no limit, once the next one has come" (
  seed: Int,
  steps: Steps,
  can_fade: Bool,
) {
  var region = Region.new(seed)
  for edit site in region.sites { site.loss = 0.1 }
  region.live(steps, can_fade)
  for edit site in region.sites {
    site.loss = 0.0
    site.flip_mains(edit region.rng, region.now)
    site.flip_generator(edit region.rng, region.now)
  }

  fleet = region.learned()
  for bank in region.banks { bank.expect_within(fleet.limits[bank.name], region.now) }
}

// The mains is off at A for a day, which is longer than any bank lasts. Returns when it shut down.
fn Region.run_flat(edit self) -> Int {
  @sites[0].flip_mains(edit @rng, @now)
  @wait(day)
  @sites[0].down_since else panic("the bank has run out")
}

// The mains comes back at A for a day, which fills any bank.
fn Region.refill(edit self) {
  @sites[0].flip_mains(edit @rng, @now)
  @sites[0].down_since = none
  @wait(day)
}

// A random life draws this case only once in several minutes, and a seed that drew it would stop
// doing so with any change to the simulation. So the steps are fixed, and the seed picks the bank.
test "a lost row that makes a dead site's reading look like a load misleads no limit" {
  var region = Region.new(each(0..8))
  region.wait(day)
  _ = region.run_flat()

  // A flicker loses its mains_off, so the site seems to be up when its meter reads 0.
  region.sites[0].note(region.now, "mains_on")
  region.wait(tick)
  region.sites[0].read_meter(region.now, 0)
  region.wait(tick)
  region.refill()

  // What the meter reads at the next shutdown isn't under a quarter of that.
  shutdown = region.run_flat()
  if region.sites[0].last_reading != shutdown { region.sites[0].read_meter(shutdown, 40) }
  region.refill()

  // If 40 W were taken for the load, this cut would show a tiny bank.
  _ = region.run_flat()
  fleet = region.learned()
  expect fleet.timelines["A"].gaps.size == 1
  region.banks[0].expect_within(fleet.limits["x"], region.now)
}

// x holds 8 kWh on the first day, when a long cut proves it, and has faded to 4 kWh by this day.
fn faded_limits(days: Int, rows: Str = "") -> (Int, Int) {
  limits = fleet_of("A,", "x,10000", [
    equipped("A", "x") + cut("A", 12, 20),
    cut("A", days * 24, days * 24 + 1) + rows,
  ]).limits["x"]

  (limits.at_least / 3600, limits.at_most / 3600)
}

test "a bank that has faded keeps its old minimum until that lapses, or it's measured" {
  expect faded_limits(170) == (7600, 10_000)
  expect faded_limits(181) == (950, 10_000)
  expect faded_limits(170, row(171 * day, ",test,4000,x")) == (3800, 4200)
  expect faded_limits(170, cut("A", 171 * 24, 172 * 24, shutdown: 171 * 24 + 4)) == (3800, 4200)
}
