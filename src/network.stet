// The towers, and which relays for which. A tower serves only while it and all its relays are up.
part lemmas/network

import csv
import ./downtime { Downtime }
import ./input { Name, Refusal }
import ./units

// A row of the list of sites. A site with no `via` has its own link to the core network.
pub data Listing { site: Name, via: Name? }
Listing is csv.Csv

pub data Tower { name: Name, relay: Size? }

// Other modules refer to a tower by its position in `towers`.
pub type Network {
  pub readonly towers: List<Tower> = [],
  pub readonly dependents: List<List<Size>> = [],  // The towers that link straight to each one.
}
  // A relay comes before the towers behind it.
  claim every at, tower in @towers {
    if tower.relay is some(relay) { relay < at }
  }

  // Each tower is listed once among its relay's dependents, and among no other's.
  claim @dependents.size == @towers.size
  claim every at, tower in @towers {
    if tower.relay is some(relay) { @dependents[relay].has(at) }
  }

  claim every relay, dependents in @dependents {
    every at, dependent in dependents {
      @towers.get(dependent)?.relay == relay
        and every earlier in dependents[..at] { earlier < dependent }
    }
  }

pub fn parse(text: Str) -> List<Listing> {
  var listings = List<Listing>()
  input.each_row<Listing>(text, [], listing => listings.push(listing))
  listings
}

pub fn Network.new(listings: [Listing]) -> Network {
  var names = Set<Name>()
  for listing in listings {
    if not names.add(listing.site) { fail Refusal { reason: "{listing.site} is listed twice" } }
  }

  var waiting = Map<Name, List<Name>>(), network = Network {}
  for Listing { site, via } in listings.sorted_by(listing => listing.site[..]) {
    match via {
      none => network.push(site, none)
      some(relay) => {
        if not names.has(relay) {
          fail Refusal { reason: "{site} goes via {relay}, which isn't a listed site" }
        }

        waiting.get_or_insert(relay, []).push(site)
      }
    }
  }

  var at = 0
  while at < network.towers.size {
    for site in waiting.swap_remove(network.towers[at].name) else [] { network.push(site, at) }
    at += 1
  }

  if waiting.keys().min() is some(relay) {
    fail Refusal { reason: "the route from {relay} goes round in a circle" }
  }

  network
}

fn Network.push(edit self, name: Name, relay: Size?) {
  require if relay is some(at) { at < @towers.size }

  if relay is some(at) { @dependents[at].push(@towers.size) }
  @towers.push(Tower { name, relay })
  @dependents.push([])
}

// How many towers depend on this one, directly or not.
pub fn Network.count_behind(self, tower: Size) -> Int {
  var count = 0, pending = copy @dependents[tower]
  while pending.pop() is some(next) {
    count += 1
    pending.extend(@dependents[next])
  }

  count
}

// Whether the site is this tower, or a relay between it and the link.
pub spec fn is_on_route(towers: [Tower], site: Int, tower: Int) -> Bool {
  decreases tower
  claim if result { 0 <= site <= tower < towers.size }

  if not (0 <= tower < towers.size) { return false }
  site == tower
    or (towers[tower].relay is some(relay) and relay < tower and is_on_route(towers, site, relay))
}

// Whether one of these towers is on the other's route.
pub fn Network.share_route(self, a: Size, b: Size) -> Bool {
  require max(a, b) < @towers.size
  claim result == is_on_route(@towers, min(a, b), max(a, b))

  var at = max(a, b)
  while at > min(a, b) { at = @towers[at].relay else return false }
  at == min(a, b)
}

// Whether this tower, or any relay on its route, was down in this second.
pub spec fn is_cut_off(towers: [Tower], down: [Downtime], tower: Int, second: Int) -> Bool {
  decreases tower

  if not (0 <= tower < towers.size and tower < down.size) { return false }
  down[tower].has(second)
    or (towers[tower].relay is some(relay)
      and relay < tower
      and is_cut_off(towers, down, relay, second))
}

// Looks at each second before `until` just once, however many of the relays were down in it.
pub spec fn seconds_cut_off(towers: [Tower], down: [Downtime], tower: Int, until: Int) -> Int {
  decreases until

  if until <= 0 { return 0 }
  seconds_cut_off(towers, down, tower, until - 1) + Int(is_cut_off(towers, down, tower, until - 1))
}

pub spec fn lost_at(towers: [Tower], down: [Downtime], tower: Int) -> Int {
  opaque

  seconds_cut_off(towers, down, tower, units.end_of_time)
}

// The service that's lost across the network, in tower-seconds.
pub spec fn lost_service(towers: [Tower], down: [Downtime]) -> Int {
  range_list(0, towers.size).sum(tower => lost_at(towers, down, tower))
}

// How much less is lost if a site is down at these times instead.
pub spec fn saved_if_down(towers: [Tower], down: [Downtime], site: Int, new: Downtime) -> Int {
  if not (0 <= site < down.size) { return 0 }
  lost_service(towers, down) - lost_service(towers, down.with_item_at(site, new))
}

// Whether these are just the seconds in which a tower is cut off.
pub spec fn is_outage_of(out: Downtime, towers: [Tower], down: [Downtime], tower: Int) -> Bool {
  every second: Int { out.has(second) == is_cut_off(towers, down, tower, second) }
}

pub proof fn counts_once(out: Downtime, towers: [Tower], down: [Downtime], tower: Int) {
  require is_outage_of(out, towers, down, tower)
  claim out.count(units.end_of_time) == lost_at(towers, down, tower)
}

// Given when each tower's own power was down, returns when each was out of service.
pub fn Network.out_of_service(self, down: [Downtime]) -> List<Downtime> {
  require down.size == @towers.size
  claim result.size == @towers.size
  claim every tower in 0..result.size {
    every second: Int {
      result[tower].has(second) == is_cut_off(@towers, down, tower, second)
    }
  }

  var out = List<Downtime>()
  for at, tower in @towers {
    out.push(if tower.relay is some(relay) { down[at].union(out[relay]) } else { down[at] })
  }

  out
}
