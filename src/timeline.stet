// A site's past as stretches of time, each with one source of power.
part timeline/reading, timeline/replaying, lemmas/timeline

import ./events { SiteEntry, SiteEvent, site_entries_are_in_order }
import ./load_meter { LoadMeter, Second, SiteState, usable }
import ./logged { LoggedSite }
import ./units { Seconds, Watts }

pub type Supply =
  | charging(charger: Watts)  // The mains or the generator is on.
  | battery(load: Watts)      // The bank carries the site.
  | ran_out                   // The moment of a shutdown. This stretch takes no time.
  | down(load: Watts)         // The site is off, and would be drawing this load.
  | early(Early)              // The meter that would measure this hasn't been read yet.
  | unknown

// What a site was doing before its first reading. A bank learns nothing from that, since the
// reading may have been different then, but a replay takes it to have been the same.
pub type Early = charging | battery | ran_out | down

pub data Stretch { start: Seconds, end: Seconds, supply: Supply } where start <= end

pub fn Stretch.duration(self) -> Seconds { @end - @start }

// The part of the stretch in this period, or none if there's no such part. A shutdown at either
// edge of the period is left out, since fitting or pulling a bank can cause one.
pub fn Stretch.within(self, from: Seconds, to: Seconds) -> Stretch? {
  claim every second: Int {
    (result is some(part) and part.start <= second < part.end)
      == (@start <= second < @end and from <= second < to)
  }

  claim if @start == @end { (result == self) == (from < @start < to) }
  claim if result is some(part) { part.supply == @supply }

  if @end <= from or @start >= to or from > to { return none }
  Stretch { start: max(@start, from), end: min(@end, to), supply: @supply }
}

pub table Fault    | message: Str {
  no_mains_on      | "the mains went off twice, with no mains_on between"
  no_mains_off     | "the mains came on twice, with no mains_off between"
  no_generator_on  | "the generator stopped, with no generator_on before"
  no_generator_off | "the generator started twice, with no generator_off between"
  powered_shutdown | "it shut down while the log says that it had power"
}

pub data Gap { time: Seconds, fault: Fault }

pub table Lack | message: Str {
  mains_row    | "it had no mains row yet"
  load         | "its load was unknown"
}

// A time with no power, which is unknown for want of a mains row or a usable load.
pub data UnreadCut { until: Seconds, lack: Lack }

// A site has shut down, and had no power since. The supply and the lack are as of its last row.
pub data Outage { since: Seconds, supply: Supply, lack: Lack? }

pub type Timeline {
  pub readonly stretches: List<Stretch> = [],
  pub readonly gaps: List<Gap> = [],
  last_unread_cut: UnreadCut? = none,
  last_early_cut: UnreadCut? = none,  // This one is only left out if the load is never read.
  pub readonly outage: Outage? = none,
  pub readonly load: Watts? = none,  // The latest readings.
  pub readonly charger: Watts? = none,
  first_load: Watts? = none,
  first_charger: Watts? = none,
}
  claim are_in_order(@stretches)

// No two stretches overlap.
pub spec fn are_in_order(stretches: [Stretch]) -> Bool {
  every i in 0..stretches.size {
    every j in 0..i { stretches[j].end <= stretches[i].start }
  }
}

pub fn Timeline.new() -> Timeline { Timeline {} }

// The stretches in a period, cut to fit it.
pub fn Timeline.between(self, from: Seconds, to: Seconds) -> List<Stretch> {
  claim are_in_order(result)
  claim every part in result {
    any stretch in @stretches { stretch.within(from, to) == part }
  }

  claim every stretch in @stretches {
    if stretch.within(from, to) is some(part) { result.has(part) }
  }

  first = @stretches.partition_point(stretch => stretch.end <= from)
  rest = @stretches[first..]
  rest[..rest.partition_point(stretch => stretch.start < to)].filter_map(
    stretch => stretch.within(from, to)
  )
}

// Whether a stretch is what the rows say of each of its seconds.
pub spec fn is_as_logged(stretch: Stretch, entries: [SiteEntry]) -> Bool {
  if stretch.supply is :ran_out | :early(:ran_out) {
    stretch.start == stretch.end
      and logged.site_at(entries, stretch.start - 1)
        .runs_out(logged.rows_at(entries, stretch.start))
  } else {
    every second in stretch.start..stretch.end {
      logged.site_at(entries, second).supply() == stretch.supply
    }
  }
}

// Every stretch is as the log says, or else unknown, and none goes past its last row.
pub spec fn Timeline.is_true_to(self, entries: [SiteEntry]) -> Bool {
  every stretch in @stretches {
    (stretch.supply is :unknown or is_as_logged(stretch, entries))
      and entries.last() is some(last)
      and stretch.end <= last.time
  }
}

// Whether the stretches run without a break from one time to the other.
spec fn spans(stretches: [Stretch], from: Int, to: Int) -> Bool {
  if stretches.size == 0 { return from == to }
  stretches[0].start == from
    and stretches[stretches.size - 1].end == to
    and every at in 1..stretches.size { stretches[at - 1].end == stretches[at].start }
}

spec fn begins_with_mains(entries: [SiteEntry]) -> Bool {
  entries.size > 0 and logged.site_at(entries, entries[0].time).mains is not none
}
