import ./helpers { Sketches, commission, cut, fleet_of, install, sketched_fleet }

fn plan_for(fleet: Fleet, new_banks: Size, days: Size = 30) -> Plan {
  make(fleet, Request { new_banks, new_capacity: units.joules(9000), days })
}

fn sites(fleet: Fleet, moves: [Move]) -> List<Text> {
  moves.map(move => fleet.network.towers[move.tower].name)
}

// Site A has the bank a, and so on.
fn equipped(site: Str) -> Text { commission(site) + install(0, site, site.lower_ascii()) }

test "replacements are ranked by the service that they save" {
  fleet = fleet_of("A, B, C,B", "a,9000 b,9000 c,9000", [
    equipped("A") + cut("A", 20, 26, shutdown: 21),
    equipped("B") + cut("B", 20, 24, shutdown: 21),
    equipped("C"),
  ])

  plan = plan_for(fleet, 3)
  expect sites(fleet, plan.replacements) == ["B", "A"]
  expect plan.replacements.map(move => move.saving / 60) == [2 * 177, 297]
  expect plan.replacements[0].takes_out == "b" and plan.lost_after == 0
}

test "a bank isn't replaced for shutting down from an unknown charge" {
  rows = [commission("A"), install(20, "A", "a"), cut("A", 20, 26, shutdown: 21)]
  expect plan_for(fleet_of("A,", "a,9000", rows), 1).replacements.is_empty()
}

test "only recent cuts count" {
  fleet =
    fleet_of("A,", "a,9000", [equipped("A"), cut("A", 20, 26, shutdown: 21), cut("A", 99, 100)])
  expect plan_for(fleet, 1, days: 2).replacements.is_empty()
  expect plan_for(fleet, 1, days: 1 << 56).replacements.size == 1
}

type Banks = Int where 0 <= it <= 4

test "the savings add up to the whole, so no minute is saved twice" (
  sketches: Sketches,
  banks: Banks,
) {
  plan = plan_for(sketched_fleet(sketches), banks)
  expect plan.replacements.sum(move => move.saving) == plan.lost_before - plan.lost_after
}
