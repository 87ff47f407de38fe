// The towers, and which relays for which. A tower serves only while it and all its relays are up.
import csv
import ./downtime { Downtime }
import ./input { Name, Refusal }

// A row of the list of sites. A site with no `via` has its own link to the core network.
pub data Listing { site: Name, via: Name? }
Listing is csv.Csv

pub data Tower { name: Name, relay: Size? }

// Other modules refer to a tower by its position in `towers`.
pub type Network {
  pub readonly towers: List<Tower> = [],
  pub readonly dependents: List<List<Size>> = [],  // The towers that link straight to each one.
}
  // A relay comes before the towers behind it.
  claim every at, tower in @towers {
    if tower.relay is some(relay) { relay < at }
  }

pub fn parse(text: Str) -> List<Listing> {
  var listings = List<Listing>()
  input.each_row<Listing>(text, [], listing => listings.push(listing))
  listings
}

pub fn Network.new(listings: [Listing]) -> Network {
  var names = Set<Name>()
  for listing in listings {
    if not names.add(listing.site) { fail Refusal { reason: "{listing.site} is listed twice" } }
  }

  var waiting = Map<Name, List<Name>>(), network = Network {}
  for Listing { site, via } in listings.sorted_by(listing => listing.site[..]) {
    match via {
      none => network.push(site, none)
      some(relay) => {
        if not names.has(relay) {
          fail Refusal { reason: "{site} goes via {relay}, which isn't a listed site" }
        }

        waiting.get_or_insert(relay, []).push(site)
      }
    }
  }

  var at = 0
  while at < network.towers.size {
    for site in waiting.swap_remove(network.towers[at].name) else [] { network.push(site, at) }
    at += 1
  }

  if waiting.keys().min() is some(relay) {
    fail Refusal { reason: "the route from {relay} goes round in a circle" }
  }

  network
}

fn Network.push(edit self, name: Name, relay: Size?) {
  require if relay is some(at) { at < @towers.size }

  if relay is some(at) { @dependents[at].push(@towers.size) }
  @towers.push(Tower { name, relay })
  @dependents.push([])
}

// How many towers depend on this one, directly or not.
pub fn Network.count_behind(self, tower: Size) -> Int {
  var count = 0, pending = copy @dependents[tower]
  while pending.pop() is some(next) {
    count += 1
    pending.extend(@dependents[next])
  }

  count
}

// Whether this tower, or any relay on its route, was down in this second.
pub spec fn is_cut_off(towers: [Tower], down: [Downtime], tower: Int, second: Int) -> Bool {
  decreases tower

  if not (0 <= tower < towers.size and tower < down.size) { return false }
  down[tower].has(second)
    or (towers[tower].relay is some(relay)
      and relay < tower
      and is_cut_off(towers, down, relay, second))
}

// Given when each tower's own power was down, returns when each was out of service.
pub fn Network.out_of_service(self, down: [Downtime]) -> List<Downtime> {
  require down.size == @towers.size
  claim result.size == @towers.size
  claim every tower in 0..result.size {
    every second: Int {
      result[tower].has(second) == is_cut_off(@towers, down, tower, second)
    }
  }

  var out = List<Downtime>()
  for at, tower in @towers {
    out.push(if tower.relay is some(relay) { down[at].union(out[relay]) } else { down[at] })
  }

  out
}
