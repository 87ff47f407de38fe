import ./helpers { commission, cut, equipped, fleet_of, hour, row }
import ./units { Seconds }

// Each site's minutes not recharged, and in a cut too long. A has a bank of 6 kWh, and B has none.
fn blamed(rows: [Text], start: Seconds = 0) -> List<(Int, Int)> {
  sites = equipped("A") + commission("B")
  fleet = fleet_of("A, B,A C,B", "a,6000", rows + [sites])
  by_site(Replay.new(fleet, start, limits => limits.rated))[..2]
    .map(loss => (loss.not_recharged / 60, loss.cut_too_long / 60))
}

// This leaves A's bank with 1.5 kWh, at 17:00.
fn drained() -> Text { cut("A", 10, 16) }

test "a site isn't recharged until the time when a full bank would have run out" {
  expect blamed([drained(), cut("A", 17, 25)]) == [(3 * 270, 3 * 120), (0, 0)]
}

test "of two sites that are down together, the one nearer the link is blamed" {
  expect blamed([cut("A", 10, 18), cut("B", 15, 20)]) == [(0, 3 * 120), (0, 2 * 180)]
}

test "a row within a cut doesn't begin another" {
  cells = each("load,1000", "charger,9000", "shutdown")
  within = each(
    row(20 * hour, "A,{cells}"),
    row(20 * hour, "A,generator_on") + row(20 * hour, "A,generator_off"),
  )

  expect blamed([drained(), cut("A", 17, 25), within])[0] == (3 * 270, 3 * 120)
}

test "any power ends a cut, even if it charges nothing" {
  generator = row(20 * hour, "A,generator_on") + row(21 * hour, "A,generator_off")
  rows = [row(hour, "A,charger,0"), cut("A", 14, 23), generator]
  expect blamed(rows)[0] == (3 * 120, 0)
}

test "a bank is full at the start of the replay, and after a time when its load was unknown" {
  expect blamed([drained(), cut("A", 17, 25)], start: 18 * hour)[0] == (0, 3 * 60)
  unknown = row(18 * hour, "A,load,0") + row(19 * hour, "A,load,1000")
  expect blamed([drained(), cut("A", 17, 26), unknown])[0] == (0, 3 * 60)
}

test "a site that's still down is blamed until the log ends" {
  down = row(17 * hour, "A,mains_off") + row(18 * hour, "A,shutdown")
  expect blamed([drained(), down, row(30 * hour, "B,load,1000")])[0] == (3 * 270, 3 * 420)
}
