// What is known about one bank's capacity, and how each piece of evidence changes that.
//
// Nobody measures how full a bank is, so this keeps limits on two unknowns: the capacity, and the
// charge that's missing from it. A site shuts down at the moment when the two are equal.
import ./units { Energy, Joules }

// Evidence that contradicted what was known. Either could be the mistake, so only a test settles
// it.
pub type Doubt =
  | outlasted   // It survived a cut that was beyond its maximum.
  | fell_short  // After a partial recharge, it gave out sooner than its minimum allows.

pub type Evidence =
  | survived(Energy)   // It supplied this much, and the site stayed up.
  | shut_down          // It ran out.
  | recharged(Energy)  // It stored this much, unless it filled up first.
  | unwatched          // Its charge may have gone up or down by any amount.
  | tested(Energy)     // A proper test measured its capacity.
  | aged               // What it survived so far is too old to rely on.

pub type Limits {
  pub readonly rated: Joules,
  pub readonly at_least: Joules = 0,
  pub readonly at_most: Joules,
  pub readonly doubt: Doubt? = none,
  least_missing: Joules = 0,
  most_missing: Joules,
  // Whether the bank was certainly full when it last stopped charging.
  was_full: Bool = false,
  // Those two rely on the maximum. These rely only on the rating, in case the maximum is wrong.
  most_missing_of_rating: Joules,
  was_full_to_rating: Bool = false,
}
  claim @at_least <= @at_most <= @rated
  claim @least_missing <= @most_missing <= @at_most
  claim @most_missing <= @most_missing_of_rating <= @rated
  claim @was_full or not @was_full_to_rating

// Whether a bank that really has this capacity, and is this far from full, is within the limits.
spec fn Limits.allows(self, capacity: Int, missing: Int) -> Bool {
  @at_least <= capacity <= @at_most
    and @least_missing <= missing <= @most_missing
    and missing <= capacity
}

// A real bank at one moment.
pub spec data State { capacity: Int, charge: Int }

pub spec fn State.missing(self) -> Int { @capacity - @charge }

// Whether the limits are true of a bank that may have faded. The maximum is about the bank as it is
// now, and the minimum about the capacity that it once had.
pub spec fn Limits.are_true_of(self, bank: State, once: Int) -> Bool {
  0 <= bank.charge <= bank.capacity <= min(once, @at_most)
    and @at_least <= once
    and bank.missing() <= @most_missing
    and bank.charge + @least_missing <= min(once, @at_most)
    and (@doubt is none or (@doubt is :fell_short and bank.capacity < once))
}

pub fn Limits.new(rated: Joules) -> Limits {
  claim result.rated == rated
  claim every bank: State {
    if 0 <= bank.charge <= bank.capacity <= rated { result.are_true_of(bank, bank.capacity) }
  }

  claim every capacity: Int, missing: Int {
    if 0 <= missing <= capacity <= rated { result.allows(capacity, missing) }
  }

  Limits { rated, at_most: rated, most_missing: rated, most_missing_of_rating: rated }
}

// What a used bank can be relied on for.
pub fn Limits.dependable(self) -> Joules {
  claim result <= @at_least

  if @doubt is none { @at_least } else { 0 }
}

// What really happens to a bank: whether this evidence could be seen as the charge that's missing
// goes from `before` to `after`.
spec fn could_happen(evidence: Evidence, capacity: Int, before: Int, after: Int) -> Bool {
  0 <= after <= capacity and match evidence {
    :survived(drawn) => drawn.least <= after - before <= drawn.most
    :shut_down => before == capacity and after == capacity
    :recharged(stored) => before - stored.most <= after <= max(before - stored.least, 0)
    :unwatched => true
    :tested(measured) => measured.least <= capacity <= measured.most
    :aged => after == before
  }
}

// The same, for a bank that may be fading meanwhile. The capacity that goes may take its charge
// with it. A test may have been made at any time up to `after`.
pub spec fn could_happen_while_fading(evidence: Evidence, before: State, after: State) -> Bool {
  0 <= after.charge <= after.capacity <= before.capacity and match evidence {
    :survived(drawn) => after.charge <= before.charge - drawn.least
      and after.missing() <= before.missing() + drawn.most
    :shut_down => before.charge == 0 and after.charge == 0
    :recharged(stored) => after.charge <= before.charge + stored.most
      and after.missing() <= max(before.missing() - stored.least, 0)
    :unwatched => true
    :tested(measured) => after.capacity <= measured.most
    :aged => after == before
  }
}

pub fn Limits.learn(edit self, evidence: Evidence) {
  // True evidence never rules out the truth, and never casts doubt on a bank.
  claim every capacity: Int, before: Int, after: Int {
    if (old self).allows(capacity, before) and could_happen(evidence, capacity, before, after) {
      @allows(capacity, after) and (@doubt is none or @doubt == old @doubt)
    }
  }

  // Nor is a bank ever made to look weaker than it is, even if it has faded below its minimum.
  claim every capacity: Int, before: Int, after: Int {
    if 0 <= before <= capacity <= old @at_most
        and before <= old @most_missing
        and could_happen(evidence, capacity, before, after) {
      capacity <= @at_most and after <= @most_missing
    }
  }

  // Of a bank that fades, the minimum stays something that it once held. After a test it's no more
  // than was measured, and after it lapses, no more than the bank holds then.
  claim every before: State, after: State, once: Int {
    if (old self).are_true_of(before, once) and could_happen_while_fading(evidence, before, after) {
      match evidence {
        :tested(measured) => @are_true_of(after, max(measured.least, after.capacity))
        :aged => @are_true_of(after, after.capacity)
        else => @are_true_of(after, once)
      }
    }
  }

  // A survived cut raises the minimum to what it drew, on top of what was known to be missing.
  claim if evidence is :survived(drawn) {
    @at_least == max(old @at_least, min(old @least_missing + drawn.least, @rated))
  }

  // Nothing else raises it but a test, and only a test, a shutdown or age takes it away.
  claim if evidence is not (:survived(_) | :tested(_)) { @at_least <= old @at_least }
  claim if evidence is :recharged(_) | :unwatched { @at_least == old @at_least }

  // Only a shutdown or a test can lower the maximum.
  claim if evidence is not (:shut_down | :tested(_)) { @at_most >= old @at_most }

  // A shutdown leaves room for all the charge that may have been missing. Unless the bank began
  // full, it can't take away a minimum either.
  claim if evidence is :shut_down {
    @at_most >= old @most_missing and (old @was_full or @at_least == old @at_least)
  }

  // It only counts as full after a recharge that made up for all that may have been missing.
  claim if @was_full {
    match evidence {
      :recharged(stored) => stored.least >= old @most_missing
      :survived(_) | :aged => old @was_full
      else => false
    }
  }

  // Once it outlasts its maximum, a recharge that would only have filled that is a partial one.
  claim if @at_most > old @at_most and evidence is :survived(_) {
    @most_missing == @most_missing_of_rating and (old @was_full_to_rating or not @was_full)
  }

  // What it falls back on then is true of any bank within its rating.
  claim every capacity: Int, before: Int, after: Int {
    if 0 <= before <= min(capacity, old @most_missing_of_rating)
        and capacity <= @rated
        and could_happen(evidence, capacity, before, after) {
      after <= @most_missing_of_rating
        and (if evidence is :recharged(_) and @was_full_to_rating { after == 0 })
    }
  }

  claim @rated == old @rated

  match evidence {
    :survived(drawn) => @survive(drawn)
    :shut_down => @shut_down()
    :recharged(stored) => @recharge(stored)
    :unwatched => @lose_track()
    :tested(measured) => @take_test(measured)
    :aged => @age()
  }
}

// A bank that was given enough to fill its rating, and then ran out, holds what it supplied.
// Nothing that was known before stands in the way, whether it was right or wrong. Nothing calls
// this, which is here for its claim.
pub fn is_measured_from_full(known: Limits, stored: Energy, draws: [Energy]) -> Bool {
  require stored.least >= known.rated
  require draws.sum(drawn => drawn.least) <= known.rated
  claim result

  var limits = known
  limits.learn(:recharged(stored))
  for done, drawn in draws {
    invariant limits.rated == known.rated and limits.was_full_to_rating
    invariant limits.least_missing == draws[..done].sum(each => each.least) <= limits.at_least
    invariant limits.most_missing_of_rating <= draws[..done].sum(each => each.most)

    limits.learn(:survived(drawn))
  }

  limits.learn(:shut_down)
  draws.sum(drawn => drawn.least) <= limits.at_least
    and limits.at_most <= draws.sum(drawn => drawn.most)
    and limits.doubt is none
}

fn Limits.survive(edit self, drawn: Energy) {
  proved = @least_missing + drawn.least

  // Nothing that a bank does can overrule its rating, so that's a doubt which a shutdown can't end.
  if proved > @rated { @was_full_to_rating = false }
  if proved > @at_most {
    // The old maximum is in doubt, and so is the count of missing charge, which relied on it.
    @doubt = :outlasted
    @at_most = @rated
    @most_missing = @most_missing_of_rating
    @was_full = @was_full_to_rating
  }

  @most_missing_of_rating = min(@most_missing_of_rating + drawn.most, @rated)
  @most_missing = min(@most_missing + drawn.most, @at_most)
  @least_missing = min(proved, @rated)
  @at_least = max(@at_least, @least_missing)
}

fn Limits.shut_down(edit self) {
  // From a full bank, a shutdown is as good as a test, and overrules older evidence.
  claim if old @was_full { @at_most == old @most_missing and @doubt is none }

  is_below_minimum = @most_missing < @at_least
  if @was_full {
    if is_below_minimum { @at_least = @least_missing }
    @at_most = @most_missing
    @doubt = none
  } else if is_below_minimum {
    // The bank may have faded, but its charger may equally have let it down.
    @doubt = :fell_short
    @most_missing = @at_most
    @most_missing_of_rating = @rated
  } else {
    @at_most = @most_missing
  }

  @was_full = false
  @was_full_to_rating = false
}

fn Limits.recharge(edit self, stored: Energy) {
  @least_missing = max(@least_missing - stored.most, 0)
  @most_missing = max(@most_missing - stored.least, 0)
  @was_full = @most_missing == 0
  @most_missing_of_rating = max(@most_missing_of_rating - stored.least, 0)
  @was_full_to_rating = @most_missing_of_rating == 0
}

fn Limits.lose_track(edit self) {
  @least_missing = 0
  @most_missing = @at_most
  @was_full = false
  @most_missing_of_rating = @rated
  @was_full_to_rating = false
}

fn Limits.take_test(edit self, measured: Energy) {
  at_most = min(measured.most, @rated)
  self = Limits {
    rated: @rated,
    at_least: min(measured.least, @rated),
    at_most,
    most_missing: at_most,
    most_missing_of_rating: @rated,
  }
}

// A doubt goes too, since it was about the minimum.
fn Limits.age(edit self) {
  @at_least = 0
  @least_missing = 0
  @doubt = none
}
