// Turns a site's entries into stretches of time, each with one source of power.
//
// Logs lose rows. Without its mains_on, a short cut would look like a day on battery, so a row that
// can't follow the ones before it makes the time since then unknown.
import ./events { SiteEntry, SiteEvent }
import ./units { Seconds, Watts }

pub type Supply =
  | charging(charger: Watts)  // The mains or the generator is on.
  | battery(load: Watts)      // The bank carries the site.
  | ran_out                   // The moment of a shutdown. This stretch takes no time.
  | down(load: Watts)         // The site is off, and would be drawing this load.
  | unknown

pub data Stretch { start: Seconds, end: Seconds, supply: Supply } where start <= end

pub fn Stretch.duration(self) -> Seconds { @end - @start }

// The part of the stretch in this period, or none if there's no such part. A shutdown at either
// edge of the period is left out, since fitting or pulling a bank can cause one.
pub fn Stretch.within(self, from: Seconds, to: Seconds) -> Stretch? {
  if @end <= from or @start >= to or from > to { return none }
  Stretch { start: max(@start, from), end: min(@end, to), supply: @supply }
}

pub table Fault    | message: Str {
  no_mains_on      | "the mains went off twice, with no mains_on between"
  no_mains_off     | "the mains came on twice, with no mains_off between"
  no_generator_on  | "the generator stopped, with no generator_on before"
  no_generator_off | "the generator started twice, with no generator_off between"
  powered_shutdown | "it shut down while the log says that it had power"
}

pub data Gap { time: Seconds, fault: Fault }

// The stretches run without a break from the site's first entry to its last.
pub data Timeline {
  stretches: List<Stretch> = [],
  gaps: List<Gap> = [],
  load: Watts? = none,  // The latest readings.
  charger: Watts? = none,
}

// The stretches in a period, cut to fit it.
pub fn Timeline.between(self, from: Seconds, to: Seconds) -> List<Stretch> {
  first = @stretches.partition_point(stretch => stretch.end <= from)
  rest = @stretches[first..]
  rest[..rest.partition_point(stretch => stretch.start < to)].filter_map(
    stretch => stretch.within(from, to)
  )
}

data Source { is_on: Bool?, since: Seconds = 0 }

type Builder {
  timeline: Timeline = Timeline {},
  mains: Source = Source { is_on: none },
  generator: Source = Source { is_on: false },
  last_cut: Seconds = 0,
  is_down: Bool = false,
}

// The entries have to be in the log's order.
pub fn build(entries: [SiteEntry]) -> Timeline {
  var builder = Builder {}, previous: Seconds? = none
  for instant in entries.chunks_by(entry => entry.time) {
    now = instant[0].time
    if previous is some(start) {
      builder.timeline.stretches.push(Stretch { start, end: now, supply: builder.supply() })
    }

    previous = now
    mains_flickered = builder.mains.flickered(instant, :mains_on, :mains_off)
    generator_flickered = builder.generator.flickered(instant, :generator_on, :generator_off)
    for entry in instant {
      if mains_flickered and entry.event is :mains_on | :mains_off { continue }
      if generator_flickered and entry.event is :generator_on | :generator_off { continue }
      builder.apply(now, entry.event)
    }
  }

  take builder.timeline
}

// Whether a source that was off came on and went off again in one instant, which changes nothing.
fn Source.flickered(self, instant: [SiteEntry], on: SiteEvent, off: SiteEvent) -> Bool {
  @is_on == false
    and instant.any(entry => entry.event == on)
    and instant.any(entry => entry.event == off)
}

fn Builder.has_power(self) -> Bool { @mains.is_on == true or @generator.is_on == true }

fn Builder.supply(self) -> Supply {
  if @has_power() {
    if @is_down { return :unknown }
    return :charging(@timeline.charger else return :unknown)
  }

  if @mains.is_on is none { return :unknown }
  load = @timeline.load else return :unknown
  if @is_down { :down(load) } else { :battery(load) }
}

fn Builder.apply(edit self, now: Seconds, event: SiteEvent) {
  match event {
    // What a meter reads while the site is off isn't the site's load.
    :load(watts) => if watts > 0 and not @is_down { @timeline.load = watts }
    :charger(watts) => @timeline.charger = watts
    :mains_off => @switch_mains(now, false)
    :mains_on => @switch_mains(now, true)
    :generator_off => @switch_generator(now, false)
    :generator_on => @switch_generator(now, true)
    :shutdown => @shut_down(now)
  }
}

fn Builder.switch_mains(edit self, now: Seconds, is_on: Bool) {
  if @mains.is_on == is_on {
    @note_gap(@mains.since, now, if is_on { :no_mains_off } else { :no_mains_on })
  }

  @mains = Source { is_on, since: now }
  @is_down = false
  if not is_on { @last_cut = now }
}

fn Builder.switch_generator(edit self, now: Seconds, is_on: Bool) {
  if @generator.is_on == is_on {
    if is_on {
      @note_gap(@generator.since, now, :no_generator_off)
    } else {
      // A generator starts because of a cut, so earlier cuts are still good evidence.
      @note_gap(max(@generator.since, @last_cut), now, :no_generator_on)
    }
  }

  @generator = Source { is_on, since: now }
  @is_down = false
}

fn Builder.shut_down(edit self, now: Seconds) {
  // A flat bank's voltage bounces, and raises the alarm again.
  if @is_down { return }
  if @has_power() {
    since = min(@mains.on_since() else now, @generator.on_since() else now)
    @note_gap(since, now, :powered_shutdown)
  } else if @supply() is :battery(_) {
    @timeline.stretches.push(Stretch { start: now, end: now, supply: :ran_out })
  }

  @is_down = true
}

fn Source.on_since(self) -> Seconds? {
  if @is_on == true { @since } else { none }
}

fn Builder.note_gap(edit self, since: Seconds, now: Seconds, fault: Fault) {
  @timeline.gaps.push(Gap { time: now, fault })
  first = @timeline.stretches.partition_point(stretch => stretch.start < since)
  for edit stretch in @timeline.stretches[first..] { stretch.supply = :unknown }
}
