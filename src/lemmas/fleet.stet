// Why the evidence that a bank is given is true of it.
part of fleet

// If the log is right about a bank, so is all that one of its stays shows.
proof fn shown_is_true(
  fleet: Fleet,
  stay: Stay,
  since: Seconds,
  life: Life,
  rated: Joules,
  bank: Name,
  log: Log,
) {
  require since == real.last_test(log.banks, bank)
  require follow_log(fleet.timelines, log) and is_logged(stay, bank, log)
  require life.only_fades(rated) and life.bears_out(log, bank, rated)
  claim every finding: Finding {
    if shows(fleet.timelines, rated, stay, since, finding) { finding.is_true_of(life) }
  }

  if fleet.timelines.get(stay.site) is some(site) and log.sites.get(stay.site) is some(entries) {
    prove every stretch in site.stretches {
      if stretch.within(max(stay.from, since), stay.end()) is some(part) {
        evidence_of(part, rated).is_true_of(life)
      }
    } by {
      part_is_true(stretch, stay, since, entries, life, rated, bank, log)
    }
  }
}

// The same, for one stretch. What the log says of each second adds up to what the stretch says.
proof fn part_is_true(
  stretch: Stretch,
  stay: Stay,
  since: Seconds,
  entries: List<SiteEntry>,
  life: Life,
  rated: Joules,
  bank: Name,
  log: Log,
) {
  require since == real.last_test(log.banks, bank)
  require log.sites.get(stay.site) == entries and is_logged(stay, bank, log)
  require stretch.supply is :unknown or timeline.is_as_logged(stretch, entries)
  require entries.last() is some(last) and stretch.end <= last.time
  require life.only_fades(rated) and life.bears_out(log, bank, rated)
  claim if stretch.within(max(stay.from, since), stay.end()) is some(part) {
    evidence_of(part, rated).is_true_of(life)
  }

  if stretch.within(max(stay.from, since), stay.end()) is some(part) {
    if part.supply is not (:ran_out | :early(_) | :unknown) {
      life.adds_up(part.supply, rated, part.start, part.end)
    }
  }
}

// No second at a site, and no shutdown, is credited to two banks.
pub proof fn no_cut_counts_twice(history: History, one: Name, other: Name, stretch: Stretch) {
  require one != other
  claim every stay in (history.stays.get(one) else []) {
    every other_stay in (history.stays.get(other) else []) {
      if stay.site == other_stay.site
          and stretch.within(stay.from, stay.end()) is some(part)
          and stretch.within(other_stay.from, other_stay.end()) is some(other_part) {
        stretch.start < stretch.end
          and (part.end <= other_part.start or other_part.end <= part.start)
      }
    }
  }
}
