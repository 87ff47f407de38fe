// Everything that's remembered between runs, and what follows from it about each bank.
//
// The limits are worked out afresh from the whole log. A site that's down sends its rows late, and
// a late shutdown has to be able to undo what its cut seemed to prove.
part lemmas/fleet

import bytes { Bytes }
import csv
import ./capacity { Limits }
import ./events { BankEntry, Log, SiteEntry }
import ./findings { Finding, evidence_of }
import ./input { Name, Refusal }
import ./network { Listing, Network }
import ./placement { History, Stay, logged_bank }
import ./real { Life }
import ./timeline { Stretch, Timeline }
import ./units { Joules, Seconds, WattHours }

pub const minimum_lasts_days = 180
pub const seconds_per_day = 24 * 60 * 60

pub data Rating { bank: Name, rated_wh: WattHours }
Rating is csv.Csv

pub data Records { sites: List<Listing> = [], banks: List<Rating> = [], log: Log = Log.new() }
pub Records is Bytes { is_saved = true }

pub data Fleet {
  network: Network,
  timelines: Map<Name, Timeline>,  // There's one for each listed site, and each site in the log.
  history: History,
  bank_entries: List<BankEntry>,
  limits: Map<Name, Limits>,  // For each listed bank, in order of name.
  now: Seconds,               // The end of the log.
}

pub fn parse_ratings(text: Str) -> List<Rating> {
  var ratings = List<Rating>()
  input.each_row<Rating>(text, [], rating => ratings.push(rating))
  ratings
}

// Fails if the records contradict each other.
pub fn Fleet.new(records: Records) -> Fleet {
  // While the log is right, each bank's limits are true of it.
  claim if succeeds {
    every bank, limits in result.limits {
      real.limits_are_true(limits, records.log, bank, result.now)
    }
  }

  // Nor are they just left wide: every cut that a bank survived counts toward its minimum.
  claim if succeeds {
    every site, entries in records.log.sites {
      result.timelines.get(site) == timeline.build(entries)
    }
  }

  claim if succeeds and placement.follow(records.log.banks) returns history {
    every bank, limits in result.limits {
      stays = history.stays.get(bank) else []
      credits_cuts(limits, result.timelines, stays, records.log, bank, result.now)
    }
  }

  // Now is the end of the log, and each bank has the rating that it's listed with.
  claim if succeeds {
    result.now == (records.log.end() else 0) and every rating in records.banks {
      result.limits.get(rating.bank)?.rated == 3600 * rating.rated_wh
    }
  }

  records.log.check_readings()
  history = placement.follow(records.log.banks)
  var fleet = Fleet {
    network: Network.new(records.sites),
    timelines: Map.of_pairs(
      records.log.sites.map((site, entries) => (site, timeline.build(entries)))
    ),
    history,
    bank_entries: records.log.banks,
    limits: Map(),
    now: records.log.end() else 0,
  }

  for listing in records.sites {
    _ = fleet.timelines.get_or_insert(listing.site, Timeline.new())
  }

  ratings = records.banks.sorted_by(rating => rating.bank[..])
  for done, Rating { bank, rated_wh } in ratings {
    // Without this, only a long search finds the proof.
    invariant every rating in ratings[..done] {
      fleet.limits.get(rating.bank)?.rated == 3600 * rating.rated_wh
    }

    if fleet.limits.has(bank) { fail Refusal { reason: "{bank} is listed twice" } }
    stays = history.stays.get(bank) else []
    fleet.limits[bank] = fleet.limits_of(bank, units.joules(rated_wh), stays, records.log)
  }

  fleet.check_listed(history.stays)
  fleet
}

// When a bank that's at a site was installed there.
pub fn Fleet.fitted(self, bank: Name) -> Seconds {
  stays = @history.stays[bank]
  stays[stays.size - 1].from
}

// The evidence behind a bank's limits.
pub fn Fleet.findings_of(self, bank: Name) -> List<Finding> {
  @evidence(@limits[bank].rated, @history.stays.get(bank) else [], last_test(@bank_entries, bank))
}

// A site or a bank may be dropped from its list, but only once the two have parted.
fn Fleet.check_listed(self, stays: Map<Name, List<Stay>>) {
  sites = Set.of(@network.towers.map(tower => tower.name))
  for bank, bank_stays in stays {
    if bank_stays.last() is some(stay) and stay.to is none {
      if not (@limits.has(bank) and sites.has(stay.site)) {
        fail Refusal { reason: "{bank} is still at {stay.site}, so both have to be listed" }
      }
    }
  }
}

spec fn follow_log(timelines: Map<Name, Timeline>, log: Log) -> Bool {
  every site, timeline in timelines { timeline.is_true_to(log.sites.get(site) else []) }
}

spec fn is_logged(stay: Stay, bank: Name, log: Log) -> Bool {
  every second: Int {
    if stay.has(second) { logged_bank(log.banks, stay.site, second) == bank }
  }
}

// Whether the minimum is at least what each survived stretch drew from the bank's last test on,
// unless that has lapsed, or the bank has since shut down.
spec fn credits_cuts(
  limits: Limits,
  timelines: Map<Name, Timeline>,
  stays: [Stay],
  log: Log,
  bank: Name,
  now: Seconds,
) -> Bool {
  opaque

  since = Seconds(real.last_test(log.banks, bank))
  every cut: Finding {
    if cut.evidence is some(:survived(drawn))
        and (any stay in stays { shows(timelines, limits.rated, stay, since, cut) })
        and cut.start > lapse(now)
        and (every later: Finding {
          if later.evidence is some(:shut_down) and later.start >= cut.start {
            every stay in stays { not shows(timelines, limits.rated, stay, since, later) }
          }
        }) {
      limits.at_least >= min(drawn.least, limits.rated)
    }
  }
}

fn Fleet.limits_of(self, bank: Name, rated: Joules, stays: [Stay], log: Log) -> Limits {
  proved require follow_log(@timelines, log) and log.ends_by(@now)
  proved require placement.follow_each_other(stays)
  proved require every stay in stays { is_logged(stay, bank, log) and stay.from <= @now }
  claim result.rated == rated and real.limits_are_true(result, log, bank, @now)
  claim credits_cuts(result, @timelines, stays, log, bank, @now)

  test = last_test(log.banks, bank)
  found = @evidence(rated, stays, test)
  spec since = test?.start else 0

  // Every finding is true, and none is about the future.
  prove every finding in found { finding.end <= @now }
  prove every life: Life {
    if life.only_fades(rated) and life.bears_out(log, bank, rated) {
      every finding in found { finding.is_true_of(life) }
    }
  } by {
    prove every stay in stays {
      every finding in found {
        if shows(@timelines, rated, stay, since, finding) { finding.is_true_of(life) }
      }
    } by {
      shown_is_true(self, stay, since, life, rated, bank, log)
    }
  }

  // The minimum starts afresh when it lapses, and at the last test.
  prove found.has(Finding.at(lapse(@now), :aged))
  prove if test is some(finding) { found.has(finding) }

  findings.limits_from(rated, found)
}

// A bank's last test and all that has happened to it since, in order, wherever it was. A test
// overrules everything before it, and its time is when it ended.
fn Fleet.evidence(self, rated: Joules, stays: [Stay], test: Finding?) -> List<Finding> {
  proved require placement.follow_each_other(stays)
  proved require if test is some(finding) { is_point(finding) }
  claim findings.are_in_order(result) and tests_win_ties(result)

  // It has all that the test and the bank's stays show, and nothing else.
  claim every finding: Finding {
    result.has(finding)
      == (finding == Finding.at(lapse(@now), :aged)
        or finding == test
        or any stay in stays { shows(@timelines, rated, stay, test?.start else 0, finding) })
  }

  // The sort keeps these two ahead of a stretch that begins at the same time.
  var found: List<Finding> = [Finding.at(lapse(@now), :aged)]
  if test is some(finding) { found.push(finding) }
  since = test?.start else 0
  for done, stay in stays {
    invariant done == stays.size
      or every finding in found { is_point(finding) or finding.end <= stays[done].from }

    invariant every finding: Finding {
      found.has(finding)
        == (finding == Finding.at(lapse(@now), :aged)
          or finding == test
          or any earlier in stays[..done] { shows(@timelines, rated, earlier, since, finding) })
    }

    found.append(@evidence_from(rated, stay, since))
  }

  in_order(found)
}

fn last_test(entries: [BankEntry], bank: Name) -> Finding? {
  claim (result?.start else 0) == real.last_test(entries, bank)
  claim if result is some(test) {
    any entry in entries { is_test(entry, bank, test) }
  }

  var test: Finding? = none
  for entry in entries {
    if entry.event is :tested(capacity) and entry.bank == bank {
      test = Finding.at(entry.time, :tested(units.measured(capacity)))
    }
  }

  test
}

fn in_order(take found: List<Finding>) -> List<Finding> {
  proved require never_overlap(found) and tests_win_ties(found)
  claim findings.are_in_order(result) and tests_win_ties(result)
  claim every finding: Finding { result.has(finding) == (old found).has(finding) }

  found.sort_by_int(finding => finding.start)
  found
}

// The time before which a minimum is too old to rely on.
pub fn lapse(now: Seconds) -> Seconds { max(now - minimum_lasts_days * seconds_per_day, 0) }

fn Fleet.evidence_from(self, rated: Joules, stay: Stay, since: Seconds) -> List<Finding> {
  proved require not stay.ends_by(stay.from - 1)
  claim never_overlap(result) and every finding in result { not finding.starts_afresh() }
  claim every finding in result { stay.from <= finding.start and finding.end <= stay.end() }
  claim every finding: Finding {
    result.has(finding) == shows(@timelines, rated, stay, since, finding)
  }

  var found: List<Finding> = [Finding.at(stay.from, :unwatched)]
  site = @timelines.get(stay.site) else return found
  found
    + site.between(max(stay.from, since), stay.end()).map(stretch => evidence_of(stretch, rated))
}

spec fn shows(
  timelines: Map<Name, Timeline>,
  rated: Joules,
  stay: Stay,
  since: Seconds,
  finding: Finding,
) -> Bool {
  finding == Finding.at(stay.from, :unwatched)
    or (timelines.get(stay.site) is some(site) and any stretch in site.stretches {
      stretch.within(max(stay.from, since), stay.end()) is some(part)
        and finding == evidence_of(part, rated)
    })
}

spec fn is_test(entry: BankEntry, bank: Name, finding: Finding) -> Bool {
  entry.bank == bank
    and entry.event is :tested(capacity)
    and finding == Finding.at(entry.time, :tested(units.measured(capacity)))
}

// Those that come from stretches of time are in order already.
spec fn never_overlap(found: [Finding]) -> Bool {
  every i in 0..found.size {
    every j in 0..i {
      is_point(found[i]) or is_point(found[j]) or found[j].end <= found[i].start
    }
  }
}

// A test comes before a stretch that begins as it ends, or it would overrule that too.
spec fn tests_win_ties(found: [Finding]) -> Bool {
  every i in 0..found.size {
    every j in 0..i {
      if found[i].evidence is some(:tested(_)) and found[j].follows_charge() {
        found[j].start < found[i].start
      }
    }
  }
}

spec fn is_point(finding: Finding) -> Bool {
  finding.start == finding.end and not finding.follows_charge()
}
