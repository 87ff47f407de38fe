// Reads a site's rows into a timeline.
//
// Logs lose rows. Without its mains_on, a short cut would look like a day on battery, so a row that
// can't follow the ones before it makes the time since then unknown.
part of timeline

data Source { is_on: Bool?, since: Seconds }

// What happened to a source in one instant.
type Switch = unchanged | went_off | came_on | dipped

type Builder {
  timeline: Timeline = Timeline {},
  mains: Source,
  generator: Source,
  is_down: Bool = false,
  may_be_up: Bool = false,  // It has lost power again since it shut down, so it had some between.
  last_shutdown: Seconds = 0,
  meter: LoadMeter = LoadMeter.new(),
  gap_start: Seconds? = none,  // Of the longest gap that the present instant's rows show.
}

pub fn build(entries: [SiteEntry]) -> Timeline {
  proved require site_entries_are_in_order(entries)

  claim result.is_true_to(entries)

  // A log that begins with a mains row and has no gap is believed in full.
  claim if result.gaps.is_empty() and begins_with_mains(entries) {
    every stretch in result.stretches { is_as_logged(stretch, entries) }
  }

  claim if entries.size > 0 {
    spans(result.stretches, entries[0].time, entries[entries.size - 1].time)
  }

  // It has an outage just if its rows leave it down, and that's replayed as they say or not at all.
  claim if entries.last() is some(last) {
    site = logged.site_at(entries, last.time)
    (result.outage is not none) == site.is_down
      and if result.outage is some(outage) {
        outage.supply is :unknown or outage.supply == site.supply()
      }
  }

  // Its first readings are the earliest that count, whatever gaps there are.
  claim if entries.last() is some(last) {
    site = logged.site_at(entries, last.time)
    result.first_load == site.first_load and result.first_charger == site.first_charger
  }

  // A load that's read at a running site is known after that second, whatever gap the rows show.
  claim if entries.last() is some(last)
      and logged.runs_through(entries, last.time)
      and logged.last_load(logged.rows_at(entries, last.time)) is some(reading) {
    result.load == usable(reading)
  }

  var now = entries.first()?.time else return Timeline {}
  var builder = Builder {
    mains: Source { is_on: none, since: now },
    generator: Source { is_on: false, since: now },
  }

  prove every i in 0..entries.size {
    every j in 0..=i { entries[j].time <= entries[i].time }
  }

  proof logged.stays_the_same(entries, -1, now - 1)
  var first = 0
  loop {
    invariant spans(builder.timeline.stretches, entries[0].time, now)
    invariant builder.agrees_with(logged.site_at(entries, now - 1))
    invariant every stretch in builder.timeline.stretches {
      stretch.end <= now and (stretch.supply is :unknown or is_as_logged(stretch, entries))
    }

    invariant if builder.timeline.gaps.is_empty() and begins_with_mains(entries) {
      builder.is_sure_of(logged.site_at(entries, now - 1))
        and (first == 0 or builder.mains.is_on is not none)
        and every stretch in builder.timeline.stretches { is_as_logged(stretch, entries) }
    }

    invariant if first == 0 { not builder.is_down }

    var end = first + 1
    while end < entries.size and entries[end].time == now {
      invariant first < end <= entries.size and entries[end - 1].time == now

      end += 1
    }

    proof logged.are_together(entries, first, end, now)
    builder.apply(now, entries[first..end])
    prove builder.agrees_with(logged.site_at(entries, now))
    next = entries.get(end) else return builder.finish()
    proof logged.stays_the_same(entries, now, next.time - 1)
    builder.timeline.stretches.push(Stretch {
      start: now,
      end: next.time,
      supply: builder.supply(),
    })

    if builder.lack() is some(lack) {
      cut = UnreadCut { until: next.time, lack }
      if builder.supply() is :early(_) {
        builder.timeline.last_early_cut = cut
      } else {
        builder.timeline.last_unread_cut = cut
      }
    }

    (first, now) = (end, next.time)
  }
}

fn Builder.finish(take self) -> Timeline {
  @timeline.load = @meter.load
  @timeline.first_load = @meter.first_load
  @timeline.outage = if @is_down {
    Outage { since: @last_shutdown, supply: @supply(), lack: @lack() }
  } else {
    none
  }

  take @timeline
}

// A gap can make the builder forget the load, but it changes nothing else that it believes.
spec fn Builder.agrees_with(self, site: LoggedSite) -> Bool {
  @mains.is_on == site.mains
    and @generator.is_on == site.generator
    and site.generator is not none
    and @is_down == site.is_down
    and @agrees_on_readings(site)
}

spec fn Builder.agrees_on_readings(self, site: LoggedSite) -> Bool {
  @timeline.charger == site.charger
    and @timeline.first_charger == site.first_charger
    and (site.first_charger is not none or site.charger is none)
    and @meter.last_load == site.load
    and @meter.first_load == site.first_load
    and (site.first_load is not none or usable(site.load) is none)
    and (@meter.load is none or @meter.load == usable(site.load))
}

spec fn Builder.is_sure_of(self, site: LoggedSite) -> Bool {
  @meter.load == usable(site.load)
    and not @meter.has_had_gap
    and not @may_be_up
    and not (@is_down and site.has_power())
}

// Earlier stretches keep their times, and only a gap changes one, to unknown.
spec fn Timeline.only_loses_to_gaps(self, earlier: [Stretch]) -> Bool {
  earlier.size <= @stretches.size and every at, was in earlier {
    stretch = @stretches[at]
    stretch.start == was.start
      and stretch.end == was.end
      and (stretch.supply == was.supply or (stretch.supply is :unknown and not @gaps.is_empty()))
  }
}

fn has(instant: [SiteEntry], event: SiteEvent) -> Bool {
  instant.any(entry => entry.event == event)
}

// A source that was off may come on and go off again in one instant, which changes nothing. If the
// site is down then it was off, whatever the log says.
fn Builder.switch(self, source: Source, has_on: Bool, has_off: Bool) -> Switch {
  match (has_on, has_off) {
    (true, true) => if source.is_on == false or @is_down { :unchanged } else { :dipped }
    (true, false) => :came_on
    (false, true) => :went_off
    (false, false) => :unchanged
  }
}

fn Builder.has_power(self) -> Bool { @mains.is_on == true or @generator.is_on == true }

fn Builder.supply(self) -> Supply {
  if @has_power() {
    if @is_down { return :unknown }
    return :charging(@timeline.charger else return :early(:charging))
  }

  if @mains.is_on is none { return :unknown }
  if @meter.first_load is none {
    return :early(if @is_down { :down } else { :battery })
  }

  load = @meter.load else return :unknown
  if @is_down { :down(load) } else { :battery(load) }
}

// What keeps the present cut from being read, if there's a cut and anything does.
fn Builder.lack(self) -> Lack? {
  if @has_power() or @supply() is :battery(_) | :down(_) { return none }
  if @mains.is_on is none { :mains_row } else { :load }
}

// Takes the rows of one instant.
fn Builder.apply(edit self, now: Seconds, instant: [SiteEntry]) {
  proved require every stretch in @timeline.stretches { stretch.end <= now }
  claim every site: LoggedSite {
    if (old self).agrees_with(site) { @agrees_with(site.after(instant)) }
  }

  claim every site: LoggedSite {
    if (old self).agrees_with(site)
        and (old self).is_sure_of(site)
        and (site.mains is not none or not site.is_down)
        and @timeline.gaps.is_empty() {
      @is_sure_of(site.after(instant))
    }
  }

  claim if not old @is_down
      and old @meter.load != 0
      and not has(instant, :shutdown)
      and logged.last_load(instant) is some(reading) {
    @meter.load == usable(reading)
  }

  claim @timeline.gaps.size >= old @timeline.gaps.size
  claim old @mains.is_on is none or @mains.is_on is not none

  claim old @timeline.stretches.size <= @timeline.stretches.size <= old @timeline.stretches.size + 1
  claim @timeline.only_loses_to_gaps(old @timeline.stretches)

  // The only one that's added is a shutdown.
  claim if @timeline.stretches.get(old @timeline.stretches.size) is some(added) {
    added.start == now
      and added.end == now
      and (every site: LoggedSite {
        if (old self).agrees_with(site) { site.runs_out(instant) }
      })
      and (added.supply is :ran_out | :early(:ran_out)
        or (added.supply is :unknown and not @timeline.gaps.is_empty()))
  }

  (was_down, may_be_up) = (@is_down, @may_be_up)
  has_run_out = @read_alarms(now, instant)
  reading = @read_meters(instant)
  site = site_state(was_down, has(instant, :shutdown), @is_down)
  @meter.follow(Second { time: now, reading, site, may_be_up, gap_start: @gap_start })
  if has_run_out { @note_run_out(now) }
}

table site_state(was_down: Bool, has_shutdown: Bool, is_down: Bool) -> SiteState {
  false | false | false => :up
  false | true  | false => :restarting
  true  | _     | true  => :down
  _     | _     | _     => :turning
}

// Follows the power and any shutdown, in the order in which they could have happened. Returns
// whether the bank ran out.
fn Builder.read_alarms(edit self, now: Seconds, instant: [SiteEntry]) -> Bool {
  claim @timeline.gaps.size >= old @timeline.gaps.size
  claim if @timeline.gaps.is_empty() { @gap_start is none }
  claim @timeline.stretches.size == old @timeline.stretches.size
  claim @timeline.only_loses_to_gaps(old @timeline.stretches)

  mains = @switch(@mains, has(instant, :mains_on), has(instant, :mains_off))
  generator = @switch(@generator, has(instant, :generator_on), has(instant, :generator_off))
  (mains_since, generator_since) = (@mains.since, @generator.since)
  @gap_start = none
  if mains is :went_off | :dipped { @switch_mains(now, false) }
  if generator is :went_off | :dipped { @switch_generator(now, false) }
  has_run_out = has(instant, :shutdown) and @shut_down(now)
  if mains is :came_on | :dipped { @switch_mains(now, true) }
  if generator is :came_on | :dipped { @switch_generator(now, true) }

  // A source that was off would have left the same two rows, so a dip doesn't show that it was on.
  if mains is :dipped { @mains.since = mains_since }
  if generator is :dipped { @generator.since = generator_since }
  has_run_out
}

// Takes any charger reading, which always counts, and returns any load reading.
fn Builder.read_meters(edit self, instant: [SiteEntry]) -> Watts? {
  var load: Watts? = none
  for at, entry in instant {
    invariant @timeline.charger == (logged.last_charger(instant[..at]) else old @timeline.charger)
    invariant load == logged.last_load(instant[..at])

    if entry.event is :load(watts) { load = watts }
    if entry.event is :charger(watts) { @timeline.charger = watts }
  }

  @timeline.first_charger = @timeline.first_charger else @timeline.charger
  load
}

// A shutdown is left out unless the load that led up to it is known, or is yet to be read.
fn Builder.note_run_out(edit self, now: Seconds) {
  proved require every stretch in @timeline.stretches { stretch.end <= now }

  if @meter.first_load is none {
    @timeline.stretches.push(Stretch { start: now, end: now, supply: :early(:ran_out) })
  } else if @meter.load is not none and not @meter.changed_in(@gap_start) {
    @timeline.stretches.push(Stretch { start: now, end: now, supply: :ran_out })
  }
}

fn Builder.switch_mains(edit self, now: Seconds, is_on: Bool) {
  if @mains.is_on == is_on {
    @note_gap(@mains.since, now, if is_on { :no_mains_off } else { :no_mains_on })
  }

  @mains = Source { is_on, since: now }
  @follow_power(is_on)
}

fn Builder.switch_generator(edit self, now: Seconds, is_on: Bool) {
  if @generator.is_on == is_on {
    if is_on {
      @note_gap(@generator.since, now, :no_generator_off)
    } else {
      // A generator can run on from one cut to the next, but it wasn't running at a shutdown.
      @note_gap(max(@generator.since, @last_shutdown), now, :no_generator_on)
    }
  }

  @generator = Source { is_on, since: now }
  @follow_power(is_on)
}

// Only power coming on shows that a site is up again. An alarm may just have been raised twice.
fn Builder.follow_power(edit self, is_on: Bool) {
  if is_on { @is_down = false }
  @may_be_up = @is_down
}

// Returns whether the bank ran out, as it did if the site was up and is known to have had no power.
fn Builder.shut_down(edit self, now: Seconds) -> Bool {
  // A flat bank's voltage bounces, and raises the alarm again.
  if @is_down { return false }
  has_run_out = @mains.is_on == false and not @has_power()
  if @has_power() {
    since = min(@mains.on_since() else now, @generator.on_since() else now)
    @note_gap(since, now, :powered_shutdown)

    // The mains will soon have another row, but a generator that has died may never send one.
    if @generator.is_on == true { @generator = Source { is_on: false, since: now } }
  }

  @is_down = true
  @last_shutdown = now
  has_run_out
}

fn Source.on_since(self) -> Seconds? {
  if @is_on == true { @since } else { none }
}

fn Builder.note_gap(edit self, since: Seconds, now: Seconds, fault: Fault) {
  @timeline.gaps.push(Gap { time: now, fault })
  first = @timeline.stretches.partition_point(stretch => stretch.end <= since)
  for edit stretch in @timeline.stretches[first..] { stretch.supply = :unknown }
  @gap_start = min(@gap_start else since, since)
}
