// What a replay is given from a timeline, and what it has to leave out. Unlike a bank's limits, it
// takes the first readings to reach back, and a site that's still down to stay so.
part of timeline

// The time from the site's last row until `now`, if it's still down. That's only ever replayed. It
// isn't one of the stretches, so a bank can't learn from it.
fn Timeline.silence(self, now: Seconds) -> Stretch? {
  outage = try @outage
  start = @stretches.last()?.end else outage.since
  if start < now { Stretch { start, end: now, supply: outage.supply } } else { none }
}

// Whether there's nothing to replay. A shutdown by itself is nothing, if its load is never read.
pub fn Timeline.is_empty(self, now: Seconds) -> Bool {
  @stretches.all(stretch => stretch.supply is :early(:ran_out)) and @silence(now) is none
}

// What a replay goes through, for a log that ends `now`.
pub fn Timeline.to_replay(self, start: Seconds, now: Seconds) -> List<Stretch> {
  claim are_in_order(result)

  // It has the stretches from the start on, and any silence, each with the first readings put in.
  claim every part in result {
    (any stretch in @stretches { @replays(stretch, start, units.end_of_time, part) })
      or (@silence(now) is some(silence) and @replays(silence, start, now, part))
  }

  claim every stretch in @stretches {
    if stretch.within(start, units.end_of_time) is some(part) {
      result.has(Stretch { ..part, supply: @with_first_readings(stretch.supply) })
    }
  }

  var parts = @between(start, units.end_of_time)
  if @silence(now)?.within(start, now) is some(part) { parts.push(part) }
  parts.map(part => Stretch { ..part, supply: @with_first_readings(part.supply) })
}

spec fn Timeline.replays(
  self,
  stretch: Stretch,
  from: Seconds,
  to: Seconds,
  part: Stretch,
) -> Bool {
  stretch.within(from, to) is some(within)
    and part == Stretch { ..within, supply: @with_first_readings(stretch.supply) }
}

fn Timeline.with_first_readings(self, supply: Supply) -> Supply {
  match supply {
    :early(:charging) => :charging(@first_charger else return :unknown)
    :early(:battery) => :battery(@first_load else return :unknown)
    :early(:ran_out) => if @first_load is none { :unknown } else { :ran_out }
    :early(:down) => :down(@first_load else return :unknown)
    else => supply
  }
}

// The latest cut that can't be replayed, for a log that ends `now`.
pub fn Timeline.unread_cut(self, now: Seconds) -> UnreadCut? {
  if @silence(now) is not none and @outage?.lack is some(lack) {
    return UnreadCut { until: now, lack }
  }

  if @first_load is none { @last_early_cut else @last_unread_cut } else { @last_unread_cut }
}

pub fn Timeline.count_gaps_after(self, start: Seconds) -> Int {
  @gaps.count(gap => gap.time > start or @is_still_in(gap))
}

// Whether the gap runs on to the end of the log: the site is still down, though it has the mains.
fn Timeline.is_still_in(self, gap: Gap) -> Bool {
  gap.fault is :powered_shutdown
    and @outage == Outage { since: gap.time, supply: :unknown, lack: none }
}
