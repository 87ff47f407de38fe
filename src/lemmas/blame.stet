// Why a site's own loss is just what it's blamed for at each tower that it serves.
part of blame

spec fn lost_by(replay: Replay, tower: Size?) -> Int {
  if tower is some(at) { lost_at(replay.network.towers, replay.down, at) } else { 0 }
}

// The site is blamed for this much at a tower whose route it's on, and for nothing at any other.
spec fn is_share_of(loss: Loss, replay: Replay, site: Size, tower: Int) -> Bool {
  serves = is_on_route(replay.network.towers, site, tower)
  blamed_at(replay, tower, site, false) == (if serves { loss.not_recharged } else { 0 })
    and blamed_at(replay, tower, site, true) == (if serves { loss.cut_too_long } else { 0 })
}

spec fn is_own_loss(loss: Loss, replay: Replay, site: Size) -> Bool {
  replay.network.towers.get(site) is some(here)
    and loss.not_recharged + loss.cut_too_long
      == lost_by(replay, site) - lost_by(replay, here.relay)
    and every tower in 0..replay.down.size { is_share_of(loss, replay, site, tower) }
}

proof fn is_blamed_when_first_down(towers: [Tower], down: [Downtime], site: Int, tower: Int) {
  require down.size == towers.size and 0 <= site < towers.size
  require every at, each in towers {
    if each.relay is some(relay) { relay < at }
  }

  decreases tower
  claim every second: Int {
    (culprit(towers, down, tower, second) == site)
      == (is_on_route(towers, site, tower)
        and down[site].has(second)
        and not (towers[site].relay is some(relay) and is_cut_off(towers, down, relay, second)))
  }

  if towers.get(tower)?.relay is some(relay) {
    is_blamed_when_first_down(towers, down, site, relay)
  }
}

proof fn counts_each_cause(
  replay: Replay,
  site: Size,
  tower: Int,
  relays_out: Downtime,
  from_full: Downtime,
  excused: Downtime,
  until: Int,
) {
  require site < replay.down.size
  require every second: Int {
    excused.has(second) == (relays_out.has(second) or from_full.has(second))
      and (culprit(replay.network.towers, replay.down, tower, second) == site)
        == (is_on_route(replay.network.towers, site, tower)
          and replay.down[site].has(second)
          and not relays_out.has(second))
  }

  decreases until
  claim if is_on_route(replay.network.towers, site, tower) {
    seconds_blamed(replay, tower, site, from_full, false, until)
        == replay.down[site].count_outside(excused, until)
      and seconds_blamed(replay, tower, site, from_full, true, until)
        == replay.down[site].count_outside(relays_out, until)
          - replay.down[site].count_outside(excused, until)
  } else {
    seconds_blamed(replay, tower, site, from_full, false, until) == 0
      and seconds_blamed(replay, tower, site, from_full, true, until) == 0
  }

  if until > 0 {
    counts_each_cause(replay, site, tower, relays_out, from_full, excused, until - 1)
  }
}
