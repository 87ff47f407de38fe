// What a site's rows say of each second, taken at their word. Only claims use this, to check the
// timeline against. It goes through every second since 1970, and knows nothing of lost rows.
import ./events { SiteEntry, SiteEvent }
import ./timeline { Supply }
import ./units { Watts }

pub spec data LoggedSite {
  mains: Bool? = none,
  generator: Bool? = false,
  is_down: Bool = false,
  load: Watts? = none,
  charger: Watts? = none,
  first_load: Watts? = none,
  first_charger: Watts? = none,
}

pub spec fn site_at(entries: [SiteEntry], second: Int) -> LoggedSite {
  decreases second + 1

  if second < 0 { return LoggedSite {} }
  site_at(entries, second - 1).after(rows_at(entries, second))
}

pub spec fn rows_at(entries: [SiteEntry], second: Int) -> [SiteEntry] {
  entries.filter(entry => entry.time == second)
}

spec fn has(rows: [SiteEntry], event: SiteEvent) -> Bool {
  any row in rows { row.event == event }
}

pub spec fn LoggedSite.has_power(self) -> Bool { @mains == true or @generator == true }

pub spec fn LoggedSite.supply(self) -> Supply {
  if @has_power() {
    if @is_down { return :unknown }
    return if @charger is some(charger) { :charging(charger) } else { :early(:charging) }
  } else if @mains == false and @first_load is none {
    return :early(if @is_down { :down } else { :battery })
  } else if @mains == false and @load is some(load) and load > 0 {
    return if @is_down { :down(load) } else { :battery(load) }
  }

  :unknown
}

// The site, if each meter that's yet to be read is taken to show its first reading in the whole
// log.
pub spec fn LoggedSite.with_first_readings(self, at_end: LoggedSite) -> LoggedSite {
  LoggedSite {
    ..self,
    load: if @first_load is none { at_end.first_load } else { @load },
    first_load: @first_load else at_end.first_load,
    charger: @charger else at_end.first_charger,
  }
}

// Whether the site was up, and these rows have it shut down with no power on.
pub spec fn LoggedSite.runs_out(self, rows: [SiteEntry]) -> Bool {
  has(rows, :shutdown)
    and not @is_down
    and (@mains == false or has(rows, :mains_off))
    and (@generator == false or has(rows, :generator_off))
}

// The site after the rows of one second.
pub spec fn LoggedSite.after(self, rows: [SiteEntry]) -> LoggedSite {
  mains_came_on = @came_on(@mains, rows, :mains_on, :mains_off)
  generator_came_on = @came_on(@generator, rows, :generator_on, :generator_off)
  load = @load_after(rows, mains_came_on or generator_came_on)
  LoggedSite {
    mains: if mains_came_on { true } else { unless_off(@mains, rows, :mains_on, :mains_off) },
    generator: if generator_came_on {
      true
    } else if has(rows, :shutdown) and not @is_down {
      false
    } else {
      unless_off(@generator, rows, :generator_on, :generator_off)
    },
    is_down: (@is_down or has(rows, :shutdown)) and not (mains_came_on or generator_came_on),
    load,
    charger: last_charger(rows) else @charger,
    first_load: @first_load else if load == 0 { none } else { load },
    first_charger: @first_charger else last_charger(rows),
  }
}

// Whether the site is up as this second begins, and doesn't shut down in it.
pub spec fn runs_through(entries: [SiteEntry], second: Int) -> Bool {
  not site_at(entries, second - 1).is_down and not has(rows_at(entries, second), :shutdown)
}

// A reading is the load from then on, unless it was taken while the site was off. In the second
// when the site goes down or comes up, one that's under a quarter of its last load was, and so is
// any that would be its first.
spec fn LoggedSite.load_after(self, rows: [SiteEntry], power_came_on: Bool) -> Watts? {
  reading = last_load(rows) else return @load
  if @is_down and not power_came_on { return @load }
  is_turning = @is_down or has(rows, :shutdown)
  if is_turning and (@first_load is none or 4 * reading < (@load else 0)) { return @load }
  reading
}

// If a source has both of its rows in one second, it ends as it began.
spec fn LoggedSite.came_on(
  self,
  was_on: Bool?,
  rows: [SiteEntry],
  on: SiteEvent,
  off: SiteEvent,
) -> Bool {
  has(rows, on) and not (has(rows, off) and (was_on == false or @is_down))
}

spec fn unless_off(was_on: Bool?, rows: [SiteEntry], on: SiteEvent, off: SiteEvent) -> Bool? {
  if has(rows, off) and not has(rows, on) { false } else { was_on }
}

pub spec fn last_load(rows: [SiteEntry]) -> Watts? {
  last = rows.last() else return none
  if last.event is :load(watts) { watts } else { last_load(rows[..rows.size - 1]) }
}

pub spec fn last_charger(rows: [SiteEntry]) -> Watts? {
  last = rows.last() else return none
  if last.event is :charger(watts) { watts } else { last_charger(rows[..rows.size - 1]) }
}

// Nothing changes in the seconds that have no rows.
pub proof fn stays_the_same(entries: [SiteEntry], from: Int, to: Int) {
  require -1 <= from <= to
  require every entry in entries { entry.time <= from or entry.time > to }
  decreases to - from
  claim every second in from..=to { site_at(entries, second) == site_at(entries, from) }

  if from < to { stays_the_same(entries, from, to - 1) }
}

// In a log that's in order, a second's rows are next to each other.
pub proof fn are_together(entries: [SiteEntry], first: Int, end: Int, second: Int) {
  require 0 <= first <= end <= entries.size
  require every at, entry in entries { (entry.time == second) == (first <= at < end) }
  claim rows_at(entries, second) == entries[first..end]

  // None of them is before those positions, or after them.
  filter_none(entries[..first], entry => entry.time == second)
  filter_all(entries[first..end], entry => entry.time == second)
  filter_none(entries[end..], entry => entry.time == second)
}

// A load of 0 is never the first.
pub proof fn first_load_counts(entries: [SiteEntry], second: Int) {
  decreases second + 1
  claim site_at(entries, second).first_load != 0

  if second >= 0 { first_load_counts(entries, second - 1) }
}

// A dead site's meter never gives the load that stands for all the time before it.
pub proof fn first_load_is_a_running_load(entries: [SiteEntry], second: Int) {
  decreases second + 1
  claim if site_at(entries, second).first_load is some(load) {
    site_at(entries, second - 1).first_load == load
      or (runs_through(entries, second) and last_load(rows_at(entries, second)) == load)
  } else {
    (site_at(entries, second).load else 0) == 0
  }

  if second >= 0 { first_load_is_a_running_load(entries, second - 1) }
}
