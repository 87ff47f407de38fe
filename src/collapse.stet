// Finds the banks that have collapsed, where a dead charger may be making a sound one look weak.
//
// The log can't say which of the two failed, so this only warns, and changes no limit or move.
import ./findings { Finding, Learner }
import ./fleet { Fleet, lapse }
import ./input { Name }
import ./units { Joules, Seconds }

// A shutdown that took a bank's maximum below half of the minimum that it had just before.
pub data Collapse { site: Name, bank: Name, time: Seconds, had_proved: Joules }

// The latest collapse of each site's present bank, if that came after `start`.
pub fn list(fleet: Fleet, start: Seconds) -> List<Collapse> {
  fleet.network.towers
    .filter_map(tower => last_collapse(fleet, tower.name, start))
    .sorted_by(collapse => collapse.site[..])
}

fn last_collapse(fleet: Fleet, site: Name, start: Seconds) -> Collapse? {
  bank = try fleet.history.placement.bank_at(site)
  rated = fleet.limits[bank].rated
  found = fleet.findings_of(bank)
  for (at, maximum) in possible_collapses(rated, found).reversed() {
    time = found[at].start
    if time <= max(start, fleet.fitted(bank)) { break }
    had_proved = minimum_at(time, rated, found[..at])
    if 2 * maximum < had_proved { return Collapse { site, bank, time, had_proved } }
  }

  none
}

// The shutdowns that may be collapses, each with its position and the maximum that it left. Only
// these are worth the time that `minimum_at` takes, which goes through the findings again.
//
// The findings let the minimum lapse just once, 180 days before the end of the log. But a shutdown
// is judged by the minimum that counted when it happened, which may rest on a cut from before then.
// So one learner gives the limits as they're shown, and a second keeps the minimum that has lapsed.
fn possible_collapses(rated: Joules, found: [Finding]) -> List<(Size, Joules)> {
  var as_shown = Learner.new(rated), never_lapsing = Learner.new(rated)
  var falls = List<(Size, Joules)>()
  for at, finding in found {
    before = as_shown.limits.at_most
    minimum = max(as_shown.limits.at_least, never_lapsing.limits.at_least)
    as_shown.learn(finding)
    learn_unless_aged(edit never_lapsing, finding)
    after = as_shown.limits.at_most
    if finding.evidence is some(:shut_down) and after < before and 2 * after < minimum {
      falls.push((at, after))
    }
  }

  falls
}

// The minimum as it stood at the time. It lapses 180 days before then, and not before the end of
// the log, so that a warning outlives the minimum that it's about.
fn minimum_at(time: Seconds, rated: Joules, earlier: [Finding]) -> Joules {
  lapsed = earlier.partition_point(finding => finding.start < lapse(time))
  var learner = Learner.new(rated)
  for finding in earlier[..lapsed] { learn_unless_aged(edit learner, finding) }
  learner.learn(Finding.at(lapse(time), :aged))
  for finding in earlier[lapsed..] { learn_unless_aged(edit learner, finding) }
  learner.limits.at_least
}

fn learn_unless_aged(edit learner: Learner, finding: Finding) {
  if finding.evidence is not some(:aged) { learner.learn(finding) }
}
