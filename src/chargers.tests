import ./helpers { commission, cut, equipped, fleet_of, hour, install, plan_for, row }

// Each new charger's site, its offer, and the minutes that it saves.
fn fitted(fleet: Fleet, count: Size, watts: Watts, new_banks: Size = 0) -> List<Text> {
  plan_for(fleet, new_banks, chargers: count, watts: watts).upgrades.map(upgrade => {
    "{fleet.network.towers[upgrade.tower].name} {upgrade.offers} {upgrade.saving / 60}"
  })
}

// Two cuts of six hours, with an hour between them.
fn close_cuts(site: Str, start: Int = 10) -> Text {
  cut(site, start, start + 6) + cut(site, start + 7, start + 13)
}

fn starved(site: Str, start: Int = 10) -> Text { equipped(site) + close_cuts(site, start) }

test "a charger offers no more than half of its bank's rating, rounded down" {
  fleet = fleet_of("A,", "a,6001", [starved("A")])
  expect fitted(fleet, 1, each(3000, 3001, 1_000_000)) == ["A 3000 45"]
  expect fitted(fleet, 1, 2400) == ["A 2400 18"]
}

test "the rating is that of the bank that the site ends up with" {
  rows = [commission("A"), close_cuts("A"), row(0, ",test,4000,u")]
  expect fitted(fleet_of("A,", "u,7000", rows), 1, 6000) == ["A 3500 67"]
  expect fitted(fleet_of("A,", "u,7000", rows), 1, 6000, new_banks: 1) == ["A 4500 90"]
}

test "a site gets none without a bank, or unless its latest reading is below the offer" {
  expect fitted(fleet_of("A,", "", [commission("A"), close_cuts("A")]), 1, 6000) == []
  unread = [row(0, "A,load,2000"), install(0, "A", "a"), close_cuts("A")]
  expect fitted(fleet_of("A,", "a,6000", unread), 1, 6000) == []

  latest = each(0, 2999, 3000)
  fleet = fleet_of("A,", "a,6000", [starved("A"), row(30 * hour, "A,charger,{latest}")])
  expect fitted(fleet, 1, 6000) == if latest < 3000 { ["A 3000 45"] } else { [] }
}

test "none goes where it saves nothing, and no site gets two" {
  rows = [starved("A"), equipped("B"), cut("B", 10, 20)]
  expect fitted(fleet_of("A, B,", "a,6000 b,6000", rows), 1 << 56, 6000) == ["A 3000 45"]
}

test "a tie goes to the site that relays for more, and then by name" {
  // The others lose twice as often as Z, which relays for one. C comes before B in the network.
  rows = ["A", "B", "C"].map(site => starved(site) + close_cuts(site, 40)) + [starved("Z")]
  fleet = fleet_of("A, R, B,R C, Z, Y,Z", "a,6000 b,6000 c,6000 z,6000", rows)
  expect fitted(fleet, 4, 6000) == ["Z 3000 90", "A 3000 90", "B 3000 90", "C 3000 90"]
}

test "a charger that was no use behind a relay gains once the relay has one" {
  fleet = fleet_of("A, B,A", "a,6000 b,6000", [starved("A"), starved("B")])
  expect fitted(fleet, 2, 6000) == ["A 3000 45", "B 3000 45"]
}

test "a relay's charger gains once a tower behind it has one" {
  rows = [starved("A"), starved("B") + close_cuts("B", 40) + close_cuts("B", 70)]
  expect fitted(fleet_of("A, B,A", "a,6000 b,6000", rows), 2, 6000) == ["B 3000 90", "A 3000 90"]
}

test "a site whose charger was only read after its cuts can get a new one" {
  readings = row(0, "A,load,1000") + row(30 * hour, "A,charger,2000")
  fleet = fleet_of("A,", "a,6000", [readings, install(0, "A", "a"), close_cuts("A")])
  expect fitted(fleet, 1, 6000) == ["A 3000 45"]
}
