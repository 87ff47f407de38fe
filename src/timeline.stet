// Turns a site's entries into stretches of time, each with one source of power.
//
// Logs lose rows. Without its mains_on, a short cut would look like a day on battery, so a row that
// can't follow the ones before it makes the time since then unknown.
import ./events { SiteEntry, SiteEvent }
import ./units { Seconds, Watts }

pub type Supply =
  | charging(charger: Watts)  // The mains or the generator is on.
  | battery(load: Watts)      // The bank carries the site.
  | ran_out                   // The moment of a shutdown. This stretch takes no time.
  | down(load: Watts)         // The site is off, and would be drawing this load.
  | unknown

pub data Stretch { start: Seconds, end: Seconds, supply: Supply } where start <= end

pub fn Stretch.duration(self) -> Seconds { @end - @start }

// The part of the stretch in this period, or none if there's no such part. A shutdown at either
// edge of the period is left out, since fitting or pulling a bank can cause one.
pub fn Stretch.within(self, from: Seconds, to: Seconds) -> Stretch? {
  if @end <= from or @start >= to or from > to { return none }
  Stretch { start: max(@start, from), end: min(@end, to), supply: @supply }
}

pub table Fault    | message: Str {
  no_mains_on      | "the mains went off twice, with no mains_on between"
  no_mains_off     | "the mains came on twice, with no mains_off between"
  no_generator_on  | "the generator stopped, with no generator_on before"
  no_generator_off | "the generator started twice, with no generator_off between"
  powered_shutdown | "it shut down while the log says that it had power"
}

pub data Gap { time: Seconds, fault: Fault }

// The stretches run without a break from the site's first entry to its last.
pub data Timeline {
  stretches: List<Stretch> = [],
  gaps: List<Gap> = [],
  load: Watts? = none,  // The latest readings.
  charger: Watts? = none,
}

// The stretches in a period, cut to fit it.
pub fn Timeline.between(self, from: Seconds, to: Seconds) -> List<Stretch> {
  first = @stretches.partition_point(stretch => stretch.end <= from)
  rest = @stretches[first..]
  rest[..rest.partition_point(stretch => stretch.start < to)].filter_map(
    stretch => stretch.within(from, to)
  )
}

data Source { is_on: Bool?, since: Seconds }

// What happened to a source in one instant.
type Switch = unchanged | went_off | came_on | dipped

type Builder {
  timeline: Timeline = Timeline {},
  mains: Source,
  generator: Source,
  is_down: Bool = false,
  may_be_up: Bool = false,  // It has lost power again since it shut down, so it had some between.
  last_shutdown: Seconds = 0,
  last_load_change: Seconds = 0,
}

// The entries have to be in order of time.
pub fn build(entries: [SiteEntry]) -> Timeline {
  first = entries.first() else return Timeline {}
  var builder = Builder {
    mains: Source { is_on: none, since: first.time },
    generator: Source { is_on: false, since: first.time },
  }

  var previous: Seconds? = none
  for instant in entries.chunks_by(entry => entry.time) {
    now = instant[0].time
    if previous is some(start) {
      builder.timeline.stretches.push(Stretch { start, end: now, supply: builder.supply() })
    }

    previous = now
    builder.apply(now, instant)
  }

  take builder.timeline
}

fn has(instant: [SiteEntry], event: SiteEvent) -> Bool {
  instant.any(entry => entry.event == event)
}

// A source that was off may come on and go off again in one instant, which changes nothing. If the
// site is down then it was off, whatever the log says.
fn Builder.switch(self, source: Source, has_on: Bool, has_off: Bool) -> Switch {
  match (has_on, has_off) {
    (true, true) => if source.is_on == false or @is_down { :unchanged } else { :dipped }
    (true, false) => :came_on
    (false, true) => :went_off
    (false, false) => :unchanged
  }
}

fn Builder.has_power(self) -> Bool { @mains.is_on == true or @generator.is_on == true }

fn Builder.supply(self) -> Supply {
  if @has_power() {
    if @is_down { return :unknown }
    return :charging(@timeline.charger else return :unknown)
  }

  if @mains.is_on is none { return :unknown }
  load = @timeline.load else return :unknown
  if @is_down { :down(load) } else { :battery(load) }
}

// Takes the rows of one instant, in the order in which they could have happened.
fn Builder.apply(edit self, now: Seconds, instant: [SiteEntry]) {
  for entry in instant {
    if entry.event is :load(watts) { @read_load(now, watts) }
    if entry.event is :charger(watts) { @timeline.charger = watts }
  }

  mains = @switch(@mains, has(instant, :mains_on), has(instant, :mains_off))
  generator = @switch(@generator, has(instant, :generator_on), has(instant, :generator_off))
  (mains_since, generator_since) = (@mains.since, @generator.since)
  if mains is :went_off | :dipped { @switch_mains(now, false) }
  if generator is :went_off | :dipped { @switch_generator(now, false) }
  if has(instant, :shutdown) { @shut_down(now) }
  if mains is :came_on | :dipped { @switch_mains(now, true) }
  if generator is :came_on | :dipped { @switch_generator(now, true) }

  // A source that was off would have left the same two rows, so a dip doesn't show that it was on.
  if mains is :dipped { @mains.since = mains_since }
  if generator is :dipped { @generator.since = generator_since }
}

// What a meter reads while the site is off isn't the site's load.
fn Builder.read_load(edit self, now: Seconds, watts: Watts) {
  if watts == 0 or @timeline.load == watts { return }
  @last_load_change = now
  if not @is_down { @timeline.load = watts } else if @may_be_up { @timeline.load = none }
}

fn Builder.switch_mains(edit self, now: Seconds, is_on: Bool) {
  if @mains.is_on == is_on {
    @note_gap(@mains.since, now, if is_on { :no_mains_off } else { :no_mains_on })
  }

  @mains = Source { is_on, since: now }
  @follow_power(is_on)
}

fn Builder.switch_generator(edit self, now: Seconds, is_on: Bool) {
  if @generator.is_on == is_on {
    if is_on {
      @note_gap(@generator.since, now, :no_generator_off)
    } else {
      // A generator can run on from one cut to the next, but it wasn't running at a shutdown.
      @note_gap(max(@generator.since, @last_shutdown), now, :no_generator_on)
    }
  }

  @generator = Source { is_on, since: now }
  @follow_power(is_on)
}

// Only power coming on shows that a site is up again. An alarm may just have been raised twice.
fn Builder.follow_power(edit self, is_on: Bool) {
  if is_on { @is_down = false }
  @may_be_up = @is_down
}

fn Builder.shut_down(edit self, now: Seconds) {
  // A flat bank's voltage bounces, and raises the alarm again.
  if @is_down { return }
  if @has_power() {
    since = min(@mains.on_since() else now, @generator.on_since() else now)
    @note_gap(since, now, :powered_shutdown)
  } else if @supply() is :battery(_) {
    @timeline.stretches.push(Stretch { start: now, end: now, supply: :ran_out })
  }

  @is_down = true
  @last_shutdown = now
}

fn Source.on_since(self) -> Seconds? {
  if @is_on == true { @since } else { none }
}

fn Builder.note_gap(edit self, since: Seconds, now: Seconds, fault: Fault) {
  @timeline.gaps.push(Gap { time: now, fault })
  first = @timeline.stretches.partition_point(stretch => stretch.end <= since)
  for edit stretch in @timeline.stretches[first..] { stretch.supply = :unknown }

  // There's no telling whether the site was up or down when its meter read that.
  if @last_load_change > since { @timeline.load = none }
}
