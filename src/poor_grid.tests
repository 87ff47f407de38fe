// Checks plans for generated regions on a poor grid, against a model that steps through the day.
import ./blame { Loss }
import ./fleet { Fleet }
import ./helpers { fleet_of, hour, install, plan_for, row }
import ./plan { Plan }
import ./units

// The model counts in steps of 90 seconds, and in what a kilowatt supplies in one.
const step = 90
const steps_per_hour = hour / step
const unit = 1000 * step
const hours = 12
const new_wh = 4000

type Power = mains | generator | cut | heavy_cut
type Few = Int where 0 <= it <= 3
type Choice = Int where 0 <= it <= 5

// A site's bank is rated at twice `size` kWh, and it has none if that's 0. Its charger is read in
// kilowatts, and changes halfway through the day. Each meter is read every hour, after a wait of so
// many quarters of the day.
data Site {
  relay: Choice,
  size: Few,
  readings: [Few; 2],
  power: [Power; hours],
  load_wait: Few,
  charger_wait: Few,
}

type Sites = List<Site> where it.size <= 6
type Store = List<Few> where it.size <= 2

fn Site.first_load_hour(self) -> Int { @load_wait * hours / 4 }

fn Site.first_charger_hour(self) -> Int { @charger_wait * hours / 4 }

// Before a meter's first reading, the model goes by that reading.
fn Site.load(self, at_hour: Int) -> Int {
  if @power[max(at_hour, @first_load_hour())] is :heavy_cut { 2 } else { 1 }
}

fn Site.reading(self, at_hour: Int) -> Int {
  @readings[max(at_hour, @first_charger_hour()) * 2 / hours]
}

fn Site.rows(self, name: Str) -> Text {
  var rows = row(hours * hour, "{name},load,1000")
  for at, power in @power {
    before = @power.get(at - 1)
    if at >= @first_load_hour() { rows += row(at * hour, "{name},load,{@load(at) * 1000}") }
    if at >= @first_charger_hour() {
      rows += row(at * hour, "{name},charger,{@reading(at) * 1000}")
    }

    if at == 0 or (power is :mains) != (before == :mains) {
      rows += row(at * hour, "{name},mains_{if power is :mains { "on" } else { "off" }}")
    }

    if (power is :generator) != (before == :generator) {
      rows += row(at * hour, "{name},generator_{if power is :generator { "on" } else { "off" }}")
    }
  }

  rows
}

// A site, and everything on the way to its link.
fn route(sites: [Site], site: Int) -> List<Int> {
  relay = sites[site].relay % (site + 1)
  if relay == site { [site] } else { route(sites, site - 1 - relay) + [site] }
}

// Site s0 has bank b0, and so on. Those in the store are rated at 8 kWh, and have been tested.
fn region(sites: Sites, store: Store) -> Fleet {
  var listed = List<Text>(), banks = List<Text>(), rows = List<Text>()
  for at, site in sites {
    listed.push("s{at},{route(sites, at).reversed().get(1).map(relay => "s{relay}") else ""}")
    rows.push(site.rows("s{at}"))
    if site.size > 0 {
      banks.push("b{at},{site.size * 2000}")
      rows.push(install(0, "s{at}", "b{at}"))
    }
  }

  for at, size in store {
    banks.push("u{at},8000")
    rows.push(row(0, ",test,{size * 2000},u{at}"))
  }

  fleet_of(listed.join(" "), banks.join(" "), rows)
}

// What a site has. The capacity is in the model's units, and the new charger in kilowatts.
data Kit { capacity: Int, rated_kwh: Int, new_charger: Int = 0 }

fn site_of(fleet: Fleet, tower: Size) -> Int {
  fleet.network.towers[tower].name[1..].to_int() else panic("a site is named by its position")
}

fn kits_after(sites: Sites, fleet: Fleet, made: Plan) -> List<Kit> {
  var kits =
    sites.map(site => Kit { capacity: site.size * 2 * steps_per_hour, rated_kwh: site.size * 2 })
  for move in made.replacements {
    kits[site_of(fleet, move.tower)] = Kit { capacity: 4 * steps_per_hour, rated_kwh: 4 }
  }

  for reuse in made.reuses {
    limits = fleet.limits[reuse.bank]
    kits[site_of(fleet, reuse.move.tower)] = Kit {
      capacity: limits.at_least / unit,
      rated_kwh: limits.rated / units.joules(1000),
    }
  }

  kits
}

// Whether the site is down, in each step of the day.
fn down_steps(site: Site, kit: Kit) -> List<Bool> {
  var charge = kit.capacity, down = List<Bool>()
  for at, power in site.power {
    if power is :mains | :generator {
      offered = max(site.reading(at), kit.new_charger) * steps_per_hour
      charge = min(charge + offered * 3 / 4, kit.capacity)
      down.grow_by(steps_per_hour, false)
      continue
    }

    for _ in 0..steps_per_hour {
      charge -= site.load(at)
      down.push(charge < 0)
    }

    charge = max(charge, 0)
  }

  down
}

fn lost(sites: Sites, kits: [Kit]) -> Int {
  down = List.filled_by(sites.size, at => down_steps(sites[at], kits[at]))
  var seconds = 0
  for site in 0..sites.size {
    on_route = route(sites, site)
    for now in 0..hours * steps_per_hour {
      if on_route.any(at => down[at][now]) { seconds += step }
    }
  }

  seconds
}

fn count_behind(sites: Sites, relay: Int) -> Int {
  List.filled_by(sites.size, site => route(sites, site)).count(way => way.has(relay)) - 1
}

// Gives one site a charger, and returns the site, its reading, the offer and the saving.
fn fit_charger(sites: Sites, edit kits: List<Kit>, kilowatts: Int) -> (Int, Int, Int, Int)? {
  before = lost(sites, kits)
  var options = List<(Int, Int, Int, Int)>()
  for at, site in sites {
    offer = min(kilowatts, kits[at].rated_kwh / 2)
    if kits[at].new_charger > 0 or site.readings[1] >= offer { continue }
    var after = copy kits
    after[at].new_charger = offer
    options.push((lost(sites, after) - before, -count_behind(sites, at), at, offer))
  }

  (change, _, best, offer) = try options.min()
  if change >= 0 { return none }
  kits[best].new_charger = offer
  (best, sites[best].readings[1] * 1000, offer * 1000, -change)
}

test "each charger goes where the model saves the most, and no bank's move changes" (
  sites: Sites,
  store: Store,
  banks: Few,
  chargers: Choice,
  weaker_by: Few,
) {
  fleet = region(sites, store)
  kilowatts = 4 - weaker_by
  without = plan_for(fleet, banks, new_wh)
  made = plan_for(fleet, banks, new_wh, chargers: chargers, watts: units.Watts(kilowatts * 1000))
  expect made.replacements == without.replacements and made.reuses == without.reuses
  expect made.spares == without.spares and made.inspections == without.inspections

  var kits = kits_after(sites, fleet, without), expected = List<(Int, Int, Int, Int)>()
  expect without.lost_after == lost(sites, kits)
  for _ in 0..chargers {
    expected.push(fit_charger(sites, edit kits, kilowatts) else break)
  }

  expect expected
    == made.upgrades.map(up => (site_of(fleet, up.tower), Int(up.has), Int(up.offers), up.saving))
  expect made.lost_before == without.lost_before and made.lost_after == lost(sites, kits)
}

// Whether the site would be down in this step, if the day had begun with its cut and a full bank.
fn outlasts_full_bank(site: Site, kit: Kit, now: Int) -> Bool {
  var needed = 0
  for earlier in reverse 0..now + 1 {
    if site.power[earlier / steps_per_hour] is :mains | :generator { break }
    needed += site.load(earlier / steps_per_hour)
  }

  needed > kit.capacity
}

test "each step that a tower is out is blamed on the site and the cause that the model finds" (
  sites: Sites,
  store: Store,
  banks: Few,
  chargers: Few,
) {
  fleet = region(sites, store)
  made = plan_for(fleet, banks, new_wh, chargers: chargers, watts: 3000)
  var kits = kits_after(sites, fleet, made), expected = List.filled(sites.size, Loss {})
  for up in made.upgrades {
    kits[site_of(fleet, up.tower)].new_charger = up.offers / 1000
  }

  down = List.filled_by(sites.size, at => down_steps(sites[at], kits[at]))
  for tower in 0..sites.size {
    on_route = route(sites, tower)
    for now in 0..hours * steps_per_hour {
      site = on_route.first_where(at => down[at][now]) else continue
      if outlasts_full_bank(sites[site], kits[site], now) {
        expected[site].cut_too_long += step
      } else {
        expected[site].not_recharged += step
      }
    }
  }

  blamed = blame.by_site(made.replayed)
  for tower, loss in blamed { expect loss == expected[site_of(fleet, tower)] }
  expect blamed.sum(loss => loss.total()) == made.lost_after
}
