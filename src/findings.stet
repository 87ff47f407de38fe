// All the evidence about one bank, in order of time, and the limits that follow from it.
import ./capacity { Evidence, Limits, could_happen_while_fading }
import ./charging
import ./real { Life }
import ./timeline { Stretch }
import ./units { Joules, Seconds }

// There's no evidence from a time when the site was down, since the bank's charge doesn't change.
pub data Finding { start: Seconds, end: Seconds, evidence: Evidence? } where start <= end

pub fn Finding.at(time: Seconds, evidence: Evidence) -> Finding {
  Finding { start: time, end: time, evidence }
}

pub spec fn Finding.is_true_of(self, life: Life) -> Bool {
  (before, after) = (life.at(@start), life.at(@end))
  match @evidence {
    none => after.charge <= before.charge and after.missing() <= before.missing()
    some(:tested(measured)) => @start == @end and measured.least <= after.capacity <= measured.most
    some(:aged) => @start == @end
    some(evidence) => could_happen_while_fading(evidence, before, after)
  }
}

// Whether it takes the place of every minimum before it.
pub spec fn Finding.starts_afresh(self) -> Bool { @evidence is some(:tested(_) | :aged) }

// Whether it says what became of the bank's charge.
pub spec fn Finding.follows_charge(self) -> Bool {
  @evidence is none | some(:survived(_) | :shut_down | :recharged(_))
}

// No second of a cut or a recharge is counted twice.
pub spec fn are_in_order(findings: [Finding]) -> Bool {
  every i in 0..findings.size {
    every j in 0..i {
      findings[j].start <= findings[i].start
        and (if findings[i].follows_charge() { findings[j].end <= findings[i].start })
    }
  }
}

pub spec fn last_fresh_start(findings: [Finding]) -> Int {
  claim 0 <= result <= units.end_of_time
  claim result == 0
    or any finding in findings { finding.starts_afresh() and finding.start == result }
  claim every finding in findings {
    if finding.starts_afresh() { finding.start <= result }
  }

  last = findings.last() else return 0
  max(
    last_fresh_start(findings[..findings.size - 1]),
    if last.starts_afresh() { last.start } else { 0 },
  )
}

pub fn evidence_of(stretch: Stretch, rated: Joules) -> Finding {
  claim result.start == stretch.start and result.end == stretch.end and not result.starts_afresh()

  // A time on battery always counts as survived, and only the moment of a shutdown as one.
  claim if stretch.supply is :battery(load) {
    result.evidence is some(:survived(drawn))
      and drawn.least == 95 * load * (stretch.end - stretch.start) / 100
  }

  claim (result.evidence is some(:shut_down)) == (stretch.supply is :ran_out)

  // If a real bank did what the stretch says, the finding is true of it.
  claim every life: Life {
    (before, after) = (life.at(stretch.start), life.at(stretch.end))
    if life.only_fades(rated)
        and real.could_follow(stretch.supply, rated, stretch.end - stretch.start, before, after)
        and (if stretch.supply is :ran_out { before.charge == 0 and after.charge == 0 }) {
      result.is_true_of(life)
    }
  }

  evidence: Evidence? = match stretch.supply {
    :charging(charger) => :recharged(charging.stored_range(rated, charger, stretch.duration()))
    :battery(load) => :survived(units.drawn(load, stretch.duration()))
    :ran_out => :shut_down
    :down(_) => none
    :early(_) if stretch.duration() == 0 => none  // A shutdown at an unread load shows nothing.
    :early(_) | :unknown => :unwatched
  }

  Finding { start: stretch.start, end: stretch.end, evidence }
}

// A bank's limits, part of the way through its findings.
pub type Learner { pub readonly limits: Limits, reached: Seconds = 0 }

pub fn Learner.new(rated: Joules) -> Learner { Learner { limits: Limits.new(rated) } }

pub fn Learner.learn(edit self, finding: Finding) {
  // Anything may have happened to its charge in a time that no finding covers.
  if finding.start > @reached { @limits.learn(:unwatched) }
  if finding.evidence is some(evidence) { @limits.learn(evidence) }
  @reached = max(@reached, finding.end)
}

pub fn limits_from(rated: Joules, findings: [Finding]) -> Limits {
  proved require are_in_order(findings)
  claim result.rated == rated

  // True findings give true limits.
  claim every life: Life, now: Seconds {
    if life.only_fades(rated)
        and (every finding in findings { finding.end <= now and finding.is_true_of(life) }) {
      life.is_within(result, last_fresh_start(findings), now)
    }
  }

  // A cut that the bank survived counts, unless it has since shut down, been tested or aged.
  claim every at, finding in findings {
    if finding.evidence is some(:survived(drawn)) and keep_minimum(findings[at + 1..]) {
      result.at_least >= min(drawn.least, rated)
    }
  }

  var learner = Learner.new(rated)
  for done, finding in findings {
    invariant learner.reached == 0
      or any earlier in findings[..done] { earlier.end == learner.reached }

    // The limits are true of the bank at the time that has been reached.
    invariant every life: Life {
      if life.only_fades(rated) and (every each in findings { each.is_true_of(life) }) {
        learner.limits.are_true_of(
          life.at(learner.reached),
          life.at(last_fresh_start(findings[..done])).capacity,
        )
      }
    }

    learner.learn(finding)
  }

  learner.limits
}

spec fn keep_minimum(findings: [Finding]) -> Bool {
  every finding in findings {
    finding.evidence is not some(:shut_down | :tested(_) | :aged)
  }
}
