// Which bank is at which site, now and in the past.
import ./events { BankEntry }
import ./input { Name, Refusal, format_time }
import ./units { Seconds }

pub type Placement { banks: Map<Name, Name> = Map() }  // The key is the site.
  // Each bank is at one site at a time.
  claim every site, bank in @banks {
    every other_site, other_bank in @banks {
      if bank == other_bank { site == other_site }
    }
  }

pub data Elsewhere { site: Name }

pub fn Placement.new() -> Placement { Placement {} }

pub fn Placement.bank_at(self, site: Str) -> Name? { @banks.get(site) }

pub fn Placement.placed_banks(self) -> Set<Name> { Set.of(@banks.values()) }

pub fn Placement.site_of(self, bank: Str) -> Name? {
  claim (result is none) == every _, held in @banks { held != bank }
  claim if result is some(site) { @banks.get(site) == bank }

  for site, held in @banks {
    if held == bank { return site }
  }

  none
}

// Puts a bank from the store at a site. Any bank that was there goes to the store.
pub fn Placement.install(edit self, bank: Name, site: Name) {
  claim fails == ((old self).site_of(bank) is not none)
  claim if succeeds { @banks.get(site) == bank } else { identical(self, old self) }
  claim every other: Name {
    if other != site { @banks.get(other) == (old @banks).get(other) }
  }

  if @site_of(bank) is some(current) { fail Elsewhere { site: current } }
  @banks[site] = bank
}

pub fn Placement.clear(edit self, site: Str) { _ = @banks.swap_remove(site) }

// A bank's time at a site. It has no end if the bank is still there.
pub data Stay { site: Name, from: Seconds, to: Seconds? = none }

pub data History { placement: Placement, stays: Map<Name, List<Stay>> }

// Follows the log's installs and removals. It refuses to guess when a bank left a site, since the
// cuts there would then be credited to the wrong bank.
pub fn follow(entries: [BankEntry]) -> History {
  var history = History { placement: Placement.new(), stays: Map() }
  for entry in entries {
    match entry.event {
      :install(site) => history.install(entry.bank, site, entry.time)
      :remove(site) => history.remove(entry.bank, site, entry.time)
      :tested(_) => {}
    }
  }

  history
}

fn History.install(edit self, bank: Name, site: Name, now: Seconds) {
  displaced = @placement.bank_at(site)
  @placement.install(bank, site) catch e {
    fail Refusal {
      reason: "{bank} can't go to {site} at {format_time(now)}, as it's still at {e.site}",
    }
  }

  if displaced is some(other) and @end_stay(other, now) == now {
    fail Refusal { reason: "{other} and {bank} both go to {site} at {format_time(now)}" }
  }

  @stays.get_or_insert(bank, []).push(Stay { site, from: now })
}

fn History.remove(edit self, bank: Name, site: Name, now: Seconds) {
  if @placement.bank_at(site) != bank {
    fail Refusal { reason: "{bank} can't leave {site} at {format_time(now)}, as it isn't there" }
  }

  @placement.clear(site)
  _ = @end_stay(bank, now)
}

// Returns when the stay began.
fn History.end_stay(edit self, bank: Name, now: Seconds) -> Seconds {
  edit stays = @stays.get(bank) else panic("a bank at a site has a stay")
  edit stay = stays[stays.size - 1]
  stay.to = now
  stay.from
}
