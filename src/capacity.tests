fn exactly(amount: Joules) -> Energy { Energy { least: amount, most: amount } }

fn drew(amount: Joules) -> Evidence { :survived(exactly(amount)) }

fn stored(amount: Joules) -> Evidence { :recharged(exactly(amount)) }

fn filled() -> Evidence { stored(100) }

// The minimum, the maximum and the doubt of a bank that's rated at 100.
fn after(history: [Evidence]) -> (Int, Int, Doubt?) {
  var limits = Limits.new(100)
  for evidence in history { limits.learn(evidence) }
  (limits.at_least, limits.at_most, limits.doubt)
}

test "a cut that was survived proves only a minimum" {
  expect after([filled(), drew(30)]) == (30, 100, none)
  expect after([filled(), drew(30), filled(), drew(10)]) == (30, 100, none)
}

test "cuts add up when there was too little time to recharge between them" {
  expect after([filled(), drew(30), stored(5), drew(20)]) == (45, 100, none)
}

test "a shutdown from full fixes the capacity" {
  expect after([filled(), drew(40), :shut_down]) == (40, 40, none)
}

test "a shutdown after a partial recharge leaves room for what was missing" {
  some_charge = Evidence.recharged(Energy { least: 10, most: 20 })
  expect after([filled(), drew(50), some_charge, drew(15), :shut_down]) == (50, 55, none)
  expect after([filled(), drew(60), :shut_down, stored(10), drew(10), :shut_down]) == (60, 60, none)
}

test "a shutdown from an unknown charge sets no maximum" {
  expect after([drew(10), :shut_down]) == (10, 100, none)
  expect after([filled(), :unwatched, drew(10), :shut_down]) == (10, 100, none)
}

test "a bank that fades loses its old minimum" {
  expect after([filled(), drew(80), filled(), drew(20), :shut_down]) == (20, 20, none)
}

test "a partial recharge can cast doubt on a minimum, but can't overrule it" {
  expect after([filled(), drew(80), filled(), drew(20), stored(5), drew(10), :shut_down])
    == (80, 100, :fell_short)
}

test "a bank that outlasts its maximum is in doubt until something settles it" {
  history: List<Evidence> = [filled(), drew(20), :shut_down, filled(), drew(50)]
  expect after(history) == (50, 100, :outlasted)
  expect after(history + [filled(), drew(60), :shut_down]) == (60, 60, none)
  expect after(history + [:tested(exactly(70))]) == (70, 70, none)
}

test "a shutdown ends the doubt of the same cut only if the bank was full up to its rating" {
  weak: List<Evidence> = [filled(), drew(20), :shut_down]
  expect after(weak + [stored(20), drew(25), :shut_down]) == (25, 25, none)
  expect after(weak + [:unwatched, stored(20), drew(25), :shut_down]) == (25, 100, :outlasted)
  expect after(weak + [:unwatched, stored(60), drew(25), :shut_down]) == (25, 65, :outlasted)
  expect after([filled(), drew(101), :shut_down]) == (100, 100, :outlasted)
}

test "no bank is credited with more than its rating" {
  expect after([filled(), drew(300)]) == (100, 100, :outlasted)
  expect after([:tested(exactly(120))]) == (100, 100, none)
}

test "age takes away the minimum, and leaves the maximum" {
  expect after([filled(), drew(40), :shut_down, :aged]) == (0, 40, none)
}
