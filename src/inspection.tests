import ./helpers { commission, cut, equipped, fleet_of, hour, install, row }
import ./units

fn listed(fleet: Fleet) -> List<Text> {
  list(fleet, Replay.new(fleet, 0, limits => limits.at_most), Set())
    .map(inspection => "{inspection.bank} {inspection.reason.name}")
}

// What's listed for a site with a 10 kWh bank.
fn after(rows: Str) -> List<Text> { listed(fleet_of("A,", "a,10000", [equipped("A"), rows])) }

test "a site needs no test once its bank is measured, or has proved half of its rating" {
  expect after(cut("A", 20, 30, shutdown: 22)) == []
  expect after(cut("A", 20, 26)) == []
  expect after(row(hour, ",test,3000,a")) == []
}

test "a site whose cuts say too little needs a test" {
  expect after(each("", cut("A", 20, 22))) == ["a little_proved"]
  expect after(cut("A", 1, 9, shutdown: 7)) == ["a never_full"]
  expect listed(fleet_of("A,", "a,10000", [install(0, "A", "a")])) == ["a no_readings"]
}

test "a site whose evidence conflicts needs a test" {
  expect after(cut("A", 20, 30, shutdown: 22) + cut("A", 40, 48)) == ["a outlasted"]
  expect after(cut("A", 20, 29) + cut("A", 50, 52) + cut("A", 53, 59, shutdown: 54))
    == ["a fell_short"]
}

test "a bank that's in doubt has all of its cuts at stake" {
  rows = [equipped("A"), cut("A", 20, 32)]
  fleet = fleet_of("A,", "a,10000", rows)
  replay = Replay.new(fleet, 0, limits => limits.at_most)
  expect list(fleet, replay, Set()).map(inspection => inspection.at_stake) == [10 * hour]
}

test "limits that are no more than a quarter of the rating apart are close enough" {
  var limits = Limits.new(100)
  proved = each(74, 75)
  limits.learn(:survived(units.Energy { least: proved, most: proved }))
  expect (reason_to_test(limits, has_readings: true, shut_down_lately: true) is none)
    == (proved == 75)
}

test "a bank isn't blamed for the shutdowns of the one before it" {
  rows = [commission("A"), cut("A", 1, 9, shutdown: 2), install(10, "A", "a"), cut("A", 30, 36)]
  expect listed(fleet_of("A,", "a,10000", rows)) == []
}

test "the site with the most at stake comes first" {
  rows = ["A", "B"].map(site => equipped(site) + cut(site, 1, 9, shutdown: 2))

  expect listed(fleet_of("A, B, C,B", "a,10000 b,10000", rows)) == ["b never_full", "a never_full"]
}

test "a shutdown from before the site's first readings calls for a test, with its cut at stake" {
  readings = row(40 * hour, "A,load,1000") + row(40 * hour, "A,charger,2000")
  fleet =
    fleet_of("A,", "a,10000", [install(0, "A", "a"), cut("A", 20, 26, shutdown: 22), readings])
  found = list(fleet, Replay.new(fleet, 0, limits => limits.at_most), Set())
  expect found.map(inspection => (inspection.reason, inspection.at_stake))
    == [(Reason.never_full, 6 * hour)]
}
