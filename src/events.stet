// The log of what happened at each site and to each bank.
import bytes { Bytes }
import csv
import ./input { Name, Refusal, format_time }
import ./units { Seconds, WattHours, Watts }

pub type SiteEvent =
  | load(Watts)
  | charger(Watts)
  | mains_off
  | generator_off
  | shutdown
  | mains_on
  | generator_on

pub type BankEvent = remove(site: Name) | install(site: Name) | tested(WattHours)

pub data SiteEntry { time: Seconds, event: SiteEvent }
pub data BankEntry { time: Seconds, bank: Name, event: BankEvent }

// Each list is in order of time, and has no entry twice.
pub type Log {
  pub readonly sites: Map<Name, List<SiteEntry>> = Map(),
  pub readonly banks: List<BankEntry> = [],
}
  claim every _, entries in @sites { site_entries_are_in_order(entries) }
  claim bank_entries_are_in_order(@banks)

pub spec fn site_entries_are_in_order(entries: [SiteEntry]) -> Bool {
  every at in 1..entries.size { entries[at - 1].time <= entries[at].time }
}

pub spec fn bank_entries_are_in_order(entries: [BankEntry]) -> Bool {
  every at in 1..entries.size { entries[at - 1].time <= entries[at].time }
}

pub Log is Bytes

// Entries with the same time go in the order in which they could have happened, so the order of the
// rows in a file never matters.
fn SiteEntry.sort_key(self) -> (Int, Int, Int) {
  match @event {
    :load(watts) => (@time, 0, watts)
    :charger(watts) => (@time, 1, watts)
    :mains_off => (@time, 2, 0)
    :generator_off => (@time, 3, 0)
    :shutdown => (@time, 4, 0)
    :mains_on => (@time, 5, 0)
    :generator_on => (@time, 6, 0)
  }
}

fn BankEntry.sort_key(self) -> (Int, Int, Text, Text, Int) {
  match @event {
    :remove(site) => (@time, 0, @bank, site, 0)
    :install(site) => (@time, 1, @bank, site, 0)
    :tested(capacity) => (@time, 2, @bank, "", capacity)
  }
}

pub fn Log.new() -> Log { Log {} }

pub fn Log.size(self) -> Int { @banks.size + @sites.map((_, entries) => entries.size).sum() }

pub spec fn Log.ends_by(self, time: Int) -> Bool {
  (every entry in @banks { entry.time <= time })
    and every _, entries in @sites { (entries.last()?.time else 0) <= time }
}

// The time of the last entry, or none if there are none.
pub fn Log.end(self) -> Seconds? {
  claim @ends_by(result else 0)
  claim if result is some(time) {
    @banks.last()?.time == time or any _, entries in @sites { entries.last()?.time == time }
  }

  var times = @sites.filter_map((_, entries) => entries.last()?.time)
  if @banks.last() is some(entry) { times.push(entry.time) }
  times.max()
}

pub fn Log.site_names(self) -> Set<Name> {
  var names = Set.of(@sites.keys())
  for entry in @banks {
    if entry.event is :install(site) | :remove(site) { _ = names.add(site) }
  }

  names
}

pub fn Log.bank_names(self) -> Set<Name> { Set.of(@banks.map(entry => entry.bank)) }

pub fn Log.add(edit self, other: Log) {
  for site, entries in other.sites {
    edit kept = @sites.get_or_insert(site, [])
    kept.extend(entries)
    order_site_entries(edit kept)
  }

  @banks.extend(other.banks)
  order_bank_entries(edit @banks)
}

// Takes out the other log's entries. Those that aren't here are ignored.
pub fn Log.forget(edit self, other: Log) {
  for site, entries in other.sites {
    wrong = Set.of(entries)
    if edit @sites.get(site) is some(kept) { kept.retain(entry => not wrong.has(entry)) }
  }

  @sites.retain((_, entries) => not entries.is_empty())
  wrong_banks = Set.of(other.banks)
  @banks.retain(entry => not wrong_banks.has(entry))
}

fn order_site_entries(edit entries: List<SiteEntry>) {
  claim site_entries_are_in_order(entries)

  entries.sort_by(entry => entry.sort_key())
  entries.dedup()
}

fn order_bank_entries(edit entries: List<BankEntry>) {
  claim bank_entries_are_in_order(entries)

  entries.sort_by(entry => entry.sort_key())
  entries.dedup()
}

// Refuses two different readings of one thing at one time, since there's no telling which is right.
pub fn Log.check_readings(self) {
  for site, entries in @sites {
    for at in 1..entries.size {
      if entries[at - 1].time == entries[at].time
          and (entries[at - 1].event, entries[at].event) is (:load(_), :load(_))
            | (:charger(_), :charger(_)) {
        fail Refusal { reason: "{site} has two readings at {format_time(entries[at].time)}" }
      }
    }
  }

  var tests = Set<(Name, Seconds)>()
  for entry in @banks {
    if entry.event is :tested(_) and not tests.add((entry.bank, entry.time)) {
      fail Refusal { reason: "{entry.bank} has two tests at {format_time(entry.time)}" }
    }
  }
}

data Row { time: Text, site: Name?, event: Text, value: Watts?, bank: Name? }
Row is csv.Csv

// The entries of any number of files, in the order in which they were read. They're only sorted
// once they're all here, since doing that after each file would take time in the square of their
// number.
pub type Rows { sites: Map<Name, List<SiteEntry>> = Map(), banks: List<BankEntry> = [] }

pub fn Rows.new() -> Rows { Rows {} }

// Reads a CSV file of events. A time after `latest` is refused, since one mistyped year would make
// every real cut look old.
pub fn Rows.read(edit self, text: Str, latest: Int) {
  input.each_row<Row>(text, ["value", "bank"], row => {
    time = input.parse_time(row.time)
      else fail Refusal { reason: "expected a time such as 2026-12-01 14:05, not \"{row.time}\"" }
    if time > latest { fail Refusal { reason: "{row.time} is in the future" } }
    @push(time, row)
  })
}

pub fn Rows.into_log(take self) -> Log {
  for _, edit entries in @sites { order_site_entries(edit entries) }
  order_bank_entries(edit @banks)
  Log { sites: take @sites, banks: take @banks }
}

// The log in one file.
pub fn parse(text: Str, latest: Int) -> Log {
  var rows = Rows.new()
  rows.read(text, latest)
  rows.into_log()
}

fn Rows.push(edit self, time: Seconds, row: Row) {
  if row.bank_event() is some(event) {
    @banks.push(BankEntry { time, bank: row.bank else fail row.lacks("bank"), event })
  } else {
    event = row.site_event()
    @sites.get_or_insert(row.needed_site(), []).push(SiteEntry { time, event })
  }
}

fn Row.bank_event(self) -> BankEvent? {
  match @event {
    "install" => :install(@needed_site())
    "remove" => :remove(@needed_site())
    "test" => :tested(@needed_value())
    else => none
  }
}

fn Row.site_event(self) -> SiteEvent {
  match @event {
    "load" => :load(@reading())
    "charger" => :charger(@reading())
    "mains_off" => :mains_off
    "generator_off" => :generator_off
    "shutdown" => :shutdown
    "mains_on" => :mains_on
    "generator_on" => :generator_on
    else => fail Refusal { reason: "there's no event called \"{@event}\"" }
  }
}

// A number that's written as 1,200 spills into the bank cell, and would otherwise be read as 1.
fn Row.reading(self) -> Watts {
  if @bank is some(cell) {
    fail Refusal { reason: "{@event} can't have a bank, but has \"{cell}\" after its value" }
  }

  @needed_value()
}

fn Row.needed_site(self) -> Name { @site else fail @lacks("site") }

fn Row.needed_value(self) -> Watts { @value else fail @lacks("value") }

fn Row.lacks(self, column: Str) -> Refusal { Refusal { reason: "{@event} needs a {column}" } }
