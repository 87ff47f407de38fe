// Blames each second that a tower is out on one site and one cause.
//
// The site is the one nearest the link, of those on the tower's route that are down then.
part lemmas/blame

import ./downtime { Downtime }
import ./network { Tower, is_cut_off, is_on_route, lost_at, lost_service }
import ./replay { Replay }
import ./units { end_of_time }

// The cut is too long if the site would be down even had its bank been full when the cut began.
pub data Loss { not_recharged: Int = 0, cut_too_long: Int = 0 }

pub fn Loss.total(self) -> Int { @not_recharged + @cut_too_long }

pub fn Loss.plus(self, other: Loss) -> Loss {
  Loss {
    not_recharged: @not_recharged + other.not_recharged,
    cut_too_long: @cut_too_long + other.cut_too_long,
  }
}

// The site that's blamed for a tower in this second. There's one just if the tower is out.
spec fn culprit(towers: [Tower], down: [Downtime], tower: Int, second: Int) -> Int? {
  decreases tower
  claim (result is not none) == is_cut_off(towers, down, tower, second)
  claim if result is some(site) { site <= tower }

  if not (0 <= tower < towers.size and tower < down.size) { return none }
  if towers[tower].relay is some(relay)
      and relay < tower
      and culprit(towers, down, relay, second) is some(site) {
    return site
  }

  if down[tower].has(second) { tower } else { none }
}

// Looks at each of a tower's seconds before `until`, and counts those with this site and cause.
spec fn seconds_blamed(
  replay: Replay,
  tower: Int,
  site: Int,
  from_full: Downtime,
  is_too_long: Bool,
  until: Int,
) -> Int {
  decreases until

  if until <= 0 { return 0 }
  seconds_blamed(replay, tower, site, from_full, is_too_long, until - 1) + Int(
    culprit(replay.network.towers, replay.down, tower, until - 1) == site
      and from_full.has(until - 1) == is_too_long
  )
}

spec fn blamed_at(replay: Replay, tower: Int, site: Size, is_too_long: Bool) -> Int {
  opaque

  if site >= replay.stretches.size { return 0 }
  seconds_blamed(replay, tower, site, replay.down_from_full(site), is_too_long, end_of_time)
}

// Whether this is what the site is blamed for at the first `count` towers.
spec fn is_blame_for(loss: Loss, replay: Replay, site: Size, count: Int) -> Bool {
  loss.not_recharged == range_list(0, count).sum(tower => blamed_at(replay, tower, site, false))
    and loss.cut_too_long == range_list(0, count).sum(tower => blamed_at(replay, tower, site, true))
}

spec fn sum_of(losses: [Loss]) -> Int { losses.sum(loss => loss.not_recharged + loss.cut_too_long) }

// The tower-seconds that each site is blamed for.
pub fn by_site(replay: Replay) -> List<Loss> {
  claim result.size == replay.down.size
  claim every site, loss in result { is_blame_for(loss, replay, site, result.size) }

  // No second is left out, or blamed twice.
  claim sum_of(result) == lost_service(replay.network.towers, replay.down)

  towers = replay.network.towers
  own = List.filled_by(towers.size, site => own_loss(replay, site))
  var blamed = List.filled(towers.size, Loss {})
  for tower in 0..towers.size {
    invariant every site, loss in blamed { is_blame_for(loss, replay, site, tower) }

    add_route(edit blamed, replay, own, tower)
  }

  blamed
}

// A tower loses what each site on its route does.
fn add_route(edit blamed: List<Loss>, replay: Replay, own: [Loss], tower: Size) {
  proved require tower < own.size and blamed.size == own.size == replay.down.size
  proved require every site, loss in own { is_own_loss(loss, replay, site) }
  claim blamed.size == own.size
  claim sum_of(blamed) == sum_of(old blamed) + lost_at(replay.network.towers, replay.down, tower)
  claim every site, loss in blamed {
    loss.not_recharged == (old blamed)[site].not_recharged + blamed_at(replay, tower, site, false)
      and loss.cut_too_long
        == (old blamed)[site].cut_too_long + blamed_at(replay, tower, site, true)
  }

  var next: Size? = tower
  while next is some(site) {
    invariant sum_of(blamed) + lost_by(replay, next) == sum_of(old blamed) + lost_by(replay, tower)
    invariant every at, loss in blamed {
      if next is some(above) and at <= above {
        loss == (old blamed)[at]
          and is_on_route(replay.network.towers, at, tower)
            == is_on_route(replay.network.towers, at, above)
      } else {
        loss.not_recharged == (old blamed)[at].not_recharged + blamed_at(replay, tower, at, false)
          and loss.cut_too_long
            == (old blamed)[at].cut_too_long + blamed_at(replay, tower, at, true)
      }
    }

    blamed[site] = blamed[site].plus(own[site])
    next = replay.network.towers[site].relay
  }
}

// The seconds when a site is down and all its relays are up. Each tower behind it loses them too.
fn own_loss(replay: Replay, site: Size) -> Loss {
  claim is_own_loss(result, replay, site)

  relay = replay.network.towers[site].relay
  relays_out = relay.map(at => replay.out[at]) else Downtime.new()
  from_full = replay.down_from_full(site)
  excused = relays_out.union(from_full)
  down = replay.down[site]
  not_recharged = down.seconds_outside(excused)
  loss = Loss { not_recharged, cut_too_long: down.seconds_outside(relays_out) - not_recharged }

  proof downtime.count_union(down, relays_out, replay.out[site], end_of_time)
  proof network.counts_once(replay.out[site], replay.network.towers, replay.down, site)
  prove relays_out.count(end_of_time) == lost_by(replay, relay)
  prove every tower in 0..replay.down.size { is_share_of(loss, replay, site, tower) } by {
    is_blamed_when_first_down(replay.network.towers, replay.down, site, tower)
    counts_each_cause(replay, site, tower, relays_out, from_full, excused, end_of_time)
  }

  loss
}
