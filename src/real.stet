// What the proofs take a real bank to do, and what it means for a log to be right about one. Only
// claims use this.
import ./capacity { Limits, State }
import ./events { BankEntry, Log, SiteEntry }
import ./input { Name }
import ./logged
import ./placement { logged_bank }
import ./timeline { Supply }
import ./units

// A real bank, at each second since 1970.
pub spec data Life { states: List<State> }

pub spec fn Life.at(self, second: Int) -> State {
  @states.get(second) else State { capacity: 0, charge: 0 }
}

// It may lose capacity at any pace, but never gains any, or holds more than its rating.
pub spec fn Life.only_fades(self, rated: Int) -> Bool {
  every second in 0..=units.end_of_time {
    0 <= @at(second).charge <= @at(second).capacity <= rated
      and every earlier in 0..second { @at(second).capacity <= @at(earlier).capacity }
  }
}

// Whether this supply could take a bank from one state to the other in so many seconds. The load is
// within 5% of its reading. Until it's full, the bank stores at least half of what it's offered, or
// a quarter of its rating in an hour if that's less. Capacity that fades may take its charge with
// it.
pub spec fn could_follow(
  supply: Supply,
  rated: Int,
  seconds: Int,
  before: State,
  after: State,
) -> Bool {
  match supply {
    :battery(load) => 100 * (before.charge - after.charge) >= 95 * load * seconds
      and 100 * (after.missing() - before.missing()) <= 105 * load * seconds
    :charging(charger) => after.charge - before.charge <= charger * seconds
      and 4 * after.missing()
        <= max(4 * before.missing() - min(2 * charger, rated / 3600) * seconds, 0)
    :down(_) => after.charge <= before.charge and after.missing() <= before.missing()
    :ran_out | :early(_) | :unknown => true
  }
}

// Whether the log is right about this bank: about its tests, and about each second that it spent at
// a site, from its last test up to that site's last row. A test may leave it with any charge.
pub spec fn Life.bears_out(self, log: Log, bank: Name, rated: Int) -> Bool {
  tested = last_test(log.banks, bank)
  (every entry in log.banks {
    if entry.bank == bank and entry.event is :tested(reading) {
      95 * 3600 * reading <= 100 * @at(entry.time).capacity <= 105 * 3600 * reading
    }
  })
    and every site, entries in log.sites {
      every second in tested..=(entries.last()?.time else -1) {
        if logged_bank(log.banks, site, second) == bank {
          was_there = second > tested and logged_bank(log.banks, site, second - 1) == bank
          @bears_out_second(entries, rated, second, was_there)
        }
      }
    }
}

pub spec fn Life.bears_out_second(
  self,
  entries: [SiteEntry],
  rated: Int,
  second: Int,
  was_there: Bool,
) -> Bool {
  ran_out = logged.site_at(entries, second - 1).runs_out(logged.rows_at(entries, second))
  supply = logged.site_at(entries, second).supply()
  (if ran_out and was_there { @at(second).charge == 0 })
    and (entries.last()?.time == second
      or could_follow(supply, rated, 1, @at(second), @at(second + 1)))
}

// Rule 3 in NOTES.md: the maximum is true of the bank now, and the minimum was true of it `since`.
// It's only in doubt if it has faded.
pub spec fn Life.is_within(self, limits: Limits, since: Int, now: Int) -> Bool {
  @at(now).capacity <= limits.at_most
    and limits.at_least <= @at(since).capacity
    and (limits.doubt is none
      or (limits.doubt is :fell_short and @at(now).capacity < @at(since).capacity))
}

// Rule 3 for a whole log. The minimum is about 180 days before its end, or the bank's last test if
// that's later.
pub spec fn limits_are_true(limits: Limits, log: Log, bank: Name, now: Int) -> Bool {
  opaque

  every life: Life {
    if life.only_fades(limits.rated) and life.bears_out(log, bank, limits.rated) {
      life.is_within(limits, max(now - 180 * 24 * 3600, last_test(log.banks, bank)), now)
    }
  }
}

// It's 0 for a bank that has never been tested.
pub spec fn last_test(entries: [BankEntry], bank: Name) -> Int {
  claim 0 <= result <= units.end_of_time
  claim result == 0 or any entry in entries {
    entry.bank == bank and entry.event is :tested(_) and entry.time == result
  }

  last = entries.last() else return 0
  if last.bank == bank and last.event is :tested(_) { return last.time }
  last_test(entries[..entries.size - 1], bank)
}

// What holds of each second holds of a run of them.
pub proof fn Life.adds_up(self, supply: Supply, rated: Int, start: Int, end: Int) {
  require start <= end
  require @at(start).missing() >= 0
  require every second in start..end {
    could_follow(supply, rated, 1, @at(second), @at(second + 1))
  }

  decreases end - start
  claim could_follow(supply, rated, end - start, @at(start), @at(end))

  if start < end { @adds_up(supply, rated, start, end - 1) }
}
