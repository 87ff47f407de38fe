// Why `Replay.saving_if_down` can look at just the towers behind the one that changes.
part of replay

// Whether the walk has to look at this tower: it's the first, or its relay's outages have changed.
spec fn is_due(towers: [Tower], first: Int, counted: SpecSet<Int>, tower: Int) -> Bool {
  tower == first or (towers.get(tower)?.relay is some(relay) and counted.has(relay))
}

// What's saved at the towers that have been counted.
spec fn gain(towers: [Tower], before: [Downtime], after: [Downtime], counted: SpecSet<Int>) -> Int {
  range_list(0, towers.size).sum(tower => {
    if counted.has(tower) {
      lost_at(towers, before, tower) - lost_at(towers, after, tower)
    } else {
      0
    }
  })
}

proof fn gain_grows(
  towers: [Tower],
  before: [Downtime],
  after: [Downtime],
  counted: SpecSet<Int>,
  next: Int,
) {
  require 0 <= next < towers.size and not counted.has(next)
  claim gain(towers, before, after, counted.with_key(next))
    == gain(towers, before, after, counted)
      + lost_at(towers, before, next)
      - lost_at(towers, after, next)
}

// A change at one tower makes no difference to those before it.
proof fn same_in_front(towers: [Tower], down: [Downtime], changed: Int, new: Downtime) {
  require 0 <= changed < down.size
  claim every tower in 0..changed {
    every second: Int {
      is_cut_off(towers, down.with_item_at(changed, new), tower, second)
        == is_cut_off(towers, down, tower, second)
    }
  }
}

// Once nothing is pending, each tower that wasn't counted loses just what it did.
proof fn all_is_counted(replay: Replay, first: Int, new: Downtime, counted: SpecSet<Int>) {
  require 0 <= first < replay.down.size
  require every tower in 0..replay.down.size {
    if is_due(replay.network.towers, first, counted, tower) and not counted.has(tower) {
      is_outage_of(
        replay.out[tower],
        replay.network.towers,
        replay.down.with_item_at(first, new),
        tower,
      )
    }
  }

  claim gain(replay.network.towers, replay.down, replay.down.with_item_at(first, new), counted)
    == lost_service(replay.network.towers, replay.down)
      - lost_service(replay.network.towers, replay.down.with_item_at(first, new))

  towers = replay.network.towers
  after = replay.down.with_item_at(first, new)
  prove every tower in 0..towers.size {
    if not counted.has(tower) {
      lost_at(towers, replay.down, tower) == lost_at(towers, after, tower)
    }
  } by {
    is_unchanged(replay, first, new, counted, tower)
  }
}

proof fn is_unchanged(
  replay: Replay,
  first: Int,
  new: Downtime,
  counted: SpecSet<Int>,
  tower: Int,
) {
  require 0 <= first < replay.down.size and 0 <= tower < replay.down.size and not counted.has(tower)
  require every each in 0..replay.down.size {
    if is_due(replay.network.towers, first, counted, each) and not counted.has(each) {
      is_outage_of(
        replay.out[each],
        replay.network.towers,
        replay.down.with_item_at(first, new),
        each,
      )
    }
  }

  decreases tower
  claim is_outage_of(
    replay.out[tower],
    replay.network.towers,
    replay.down.with_item_at(first, new),
    tower,
  )

  if replay.network.towers[tower].relay is some(relay) and not counted.has(relay) {
    is_unchanged(replay, first, new, counted, relay)
  }
}
