// Why a change at one site can only matter to the towers whose routes go through it.
part of network

// If neither site relays for the other, a change at one saves the same whatever is done at the
// other.
pub proof fn saves_apart(
  towers: [Tower],
  down: [Downtime],
  site: Int,
  new: Downtime,
  other: Int,
  other_new: Downtime,
) {
  require down.size == towers.size and 0 <= site < down.size and 0 <= other < down.size
  require not is_on_route(towers, min(site, other), max(site, other))
  claim saved_if_down(towers, down, site, new)
    == saved_if_down(towers, down.with_item_at(other, other_new), site, new)

  here = down.with_item_at(site, new)
  there = down.with_item_at(other, other_new)
  both = there.with_item_at(site, new)
  prove every tower in 0..towers.size {
    lost_at(towers, down, tower) - lost_at(towers, here, tower)
      == lost_at(towers, there, tower) - lost_at(towers, both, tower)
  } by {
    // No tower's route has both sites, so one of the two changes makes no difference to it.
    routes_never_fork(towers, min(site, other), max(site, other), tower)
    if is_on_route(towers, site, tower) {
      // The other site is off this route.
      loses_the_same(towers, down, there, tower)
      loses_the_same(towers, here, both, tower)
    } else {
      // This site is off it.
      loses_the_same(towers, down, here, tower)
      loses_the_same(towers, there, both, tower)
    }
  }
}

// Of two sites on a tower's route, one is on the other's.
proof fn routes_never_fork(towers: [Tower], near: Int, far: Int, tower: Int) {
  require near <= far
  decreases tower
  claim if is_on_route(towers, near, tower) and is_on_route(towers, far, tower) {
    is_on_route(towers, near, far)
  }

  if towers.get(tower)?.relay is some(relay) and relay < tower {
    routes_never_fork(towers, near, far, relay)
  }
}

spec fn agree_on_route(towers: [Tower], a: [Downtime], b: [Downtime], tower: Int) -> Bool {
  a.size == b.size and every site in 0..a.size {
    if is_on_route(towers, site, tower) { a[site] == b[site] }
  }
}

proof fn loses_the_same(towers: [Tower], a: [Downtime], b: [Downtime], tower: Int) {
  require agree_on_route(towers, a, b, tower)
  claim lost_at(towers, a, tower) == lost_at(towers, b, tower)

  is_cut_off_alike(towers, a, b, tower)
}

proof fn is_cut_off_alike(towers: [Tower], a: [Downtime], b: [Downtime], tower: Int) {
  require agree_on_route(towers, a, b, tower)
  decreases tower
  claim every second: Int {
    is_cut_off(towers, a, tower, second) == is_cut_off(towers, b, tower, second)
  }

  if towers.get(tower)?.relay is some(relay) and relay < tower {
    is_cut_off_alike(towers, a, b, relay)
  }
}
