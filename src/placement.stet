// Which bank is at which site, now and in the past.
import ./events { BankEntry, bank_entries_are_in_order }
import ./input { Name, Refusal, format_time }
import ./units { Seconds }

pub type Placement { banks: Map<Name, Name> = Map() }  // The key is the site.
  // Each bank is at one site at a time.
  claim every site, bank in @banks {
    every other_site, other_bank in @banks {
      if bank == other_bank { site == other_site }
    }
  }

pub data Elsewhere { site: Name }

pub fn Placement.new() -> Placement { Placement {} }

pub fn Placement.bank_at(self, site: Str) -> Name? { @banks.get(site) }

pub fn Placement.placed_banks(self) -> Set<Name> { Set.of(@banks.values()) }

pub fn Placement.site_of(self, bank: Str) -> Name? {
  claim (result is none) == every _, held in @banks { held != bank }
  claim if result is some(site) { @banks.get(site) == bank }

  for site, held in @banks {
    if held == bank { return site }
  }

  none
}

// Puts a bank from the store at a site. Any bank that was there goes to the store.
pub fn Placement.install(edit self, bank: Name, site: Name) {
  claim fails == ((old self).site_of(bank) is not none)
  claim if succeeds { @banks.get(site) == bank } else { identical(self, old self) }
  claim every other: Name {
    if other != site { @banks.get(other) == (old @banks).get(other) }
  }

  if @site_of(bank) is some(current) { fail Elsewhere { site: current } }
  @banks[site] = bank
}

pub fn Placement.clear(edit self, site: Str) { _ = @banks.swap_remove(site) }

// A bank's time at a site. It has no end if the bank is still there.
pub data Stay { site: Name, from: Seconds, to: Seconds? = none }

pub fn Stay.end(self) -> Seconds { @to else units.end_of_time }

pub spec fn Stay.ends_by(self, time: Int) -> Bool { @to is some(to) and to <= time }

pub spec fn Stay.has(self, second: Int) -> Bool { @from <= second and not @ends_by(second) }

// Each stay is over before the next begins.
pub spec fn follow_each_other(stays: [Stay]) -> Bool {
  (every stay in stays { not stay.ends_by(stay.from - 1) }) and every i in 0..stays.size {
    every j in 0..i { stays[j].ends_by(stays[i].from) }
  }
}

pub type History {
  pub readonly placement: Placement = Placement {},
  pub readonly stays: Map<Name, List<Stay>> = Map(),
}
  // A bank's stays never overlap.
  claim every _, stays in @stays { stays.size > 0 and follow_each_other(stays) }

  // Nor do two banks' stays at one site.
  claim every bank, stays in @stays {
    every other_bank, other_stays in @stays {
      every stay in stays {
        every other in other_stays {
          if bank != other_bank and stay.site == other.site {
            stay.ends_by(other.from) or other.ends_by(stay.from)
          }
        }
      }
    }
  }

  // The stays that haven't ended are just where the banks are now.
  claim every bank, stays in @stays {
    every stay in stays {
      if stay.to is none { @placement.banks.get(stay.site) == bank }
    }
  }

  claim every site, bank in @placement.banks {
    @stays.get(bank) is some(stays)
      and stays.last() is some(stay)
      and stay.site == site
      and stay.to is none
  }

pub spec fn History.has_stay(self, bank: Name, site: Name, second: Int) -> Bool {
  @stays.get(bank) is some(stays) and any stay in stays { stay.site == site and stay.has(second) }
}

pub spec fn History.is_no_later_than(self, time: Int) -> Bool {
  every _, stays in @stays {
    every stay in stays {
      stay.from <= time and (stay.to is none or stay.ends_by(time))
    }
  }
}

// The bank that was last installed at a site by this second, unless it was then removed.
pub spec fn logged_bank(entries: [BankEntry], site: Name, second: Int) -> Name? {
  last = entries.last() else return none
  if last.time <= second {
    if last.event is :install(named) and named == site { return last.bank }
    if last.event is :remove(named) and named == site { return none }
  }

  logged_bank(entries[..entries.size - 1], site, second)
}

// Follows the log's installs and removals. It refuses to guess when a bank left a site, since the
// cuts there would then be credited to the wrong bank.
pub fn follow(entries: [BankEntry]) -> History {
  proved require bank_entries_are_in_order(entries)

  // A bank's stays are just the times when the log has it at each site.
  claim if succeeds {
    every bank: Name, site: Name, second: Int {
      result.has_stay(bank, site, second) == (logged_bank(entries, site, second) == bank)
    }
  }

  claim if succeeds { result.is_no_later_than(entries.last()?.time else 0) }

  var history = History {}
  for at, entry in entries {
    invariant history.is_no_later_than(if at == 0 { 0 } else { entries[at - 1].time })
    invariant every bank: Name, site: Name, second: Int {
      history.has_stay(bank, site, second) == (logged_bank(entries[..at], site, second) == bank)
    }

    match entry.event {
      :install(site) => history.install(entry.bank, site, entry.time)
      :remove(site) => history.remove(entry.bank, site, entry.time)
      :tested(_) => {}
    }
  }

  history
}

fn History.install(edit self, bank: Name, site: Name, now: Seconds) {
  proved require @is_no_later_than(now)

  if @placement.site_of(bank) is some(current) {
    fail Refusal {
      reason: "{bank} can't go to {site} at {format_time(now)}, as it's still at {current}",
    }
  }

  if @placement.bank_at(site) is some(other) and @end_stay(other, site, now) == now {
    fail Refusal { reason: "{other} and {bank} both go to {site} at {format_time(now)}" }
  }

  @begin_stay(bank, site, now)
}

fn History.remove(edit self, bank: Name, site: Name, now: Seconds) {
  proved require @is_no_later_than(now)

  if @placement.bank_at(site) != bank {
    fail Refusal { reason: "{bank} can't leave {site} at {format_time(now)}, as it isn't there" }
  }

  _ = @end_stay(bank, site, now)
}

fn History.begin_stay(edit self, bank: Name, site: Name, now: Seconds) {
  proved require @is_no_later_than(now)
  proved require @placement.site_of(bank) is none and @placement.bank_at(site) is none
  claim @is_no_later_than(now)
  claim every any_bank: Name, any_site: Name, second: Int {
    @has_stay(any_bank, any_site, second)
      == if any_site == site and second >= now {
        any_bank == bank
      } else {
        (old self).has_stay(any_bank, any_site, second)
      }
  }

  @placement.install(bank, site) catch _ { panic("the bank is at no site") }
  @stays.get_or_insert(bank, []).push(Stay { site, from: now })
}

// Returns when the stay began.
fn History.end_stay(edit self, bank: Name, site: Name, now: Seconds) -> Seconds {
  proved require @is_no_later_than(now) and @placement.bank_at(site) == bank
  claim @is_no_later_than(now)
  claim every any_bank: Name, any_site: Name, second: Int {
    @has_stay(any_bank, any_site, second)
      == ((old self).has_stay(any_bank, any_site, second)
        and not (any_site == site and second >= now))
  }

  @placement.clear(site)
  edit stays = @stays.get(bank) else panic("a bank at a site has a stay")
  edit stay = stays[stays.size - 1]
  stay.to = now
  stay.from
}
