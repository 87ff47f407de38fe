import ./fleet { Fleet }
import ./helpers { Sketches, commission, cut, fleet_of, sketched_fleet }

const new_bank = 9000 * 3600

fn replay_of(fleet: Fleet) -> Replay { Replay.new(fleet, 0, limits => limits.at_most) }

fn chosen(fleet: Fleet, banks: Size) -> List<Text> {
  towers = allocate(replay_of(fleet), banks, new_bank).towers
  towers.map(tower => fleet.network.towers[tower].name).sorted()
}

// None of these sites has a bank, so each is down for all of its cut.
fn outage(site: Str, hours: Int) -> Text { commission(site) + cut(site, 10, 10 + hours) }

test "a relay comes before a lone tower that's down for longer" {
  fleet = fleet_of("hub, a,hub b,hub lone,", "", [outage("hub", 2), outage("lone", 5)])
  expect chosen(fleet, 1) == ["hub"]
}

test "two relays that fail together are replaced together, though neither is best alone" {
  rows = [outage("hub", 2), outage("relay", 2), outage("x", 3), outage("y", 3)]
  fleet = fleet_of("hub, relay,hub a,relay b,relay x, y,", "", rows)
  expect chosen(fleet, 1) == ["x"]
  expect chosen(fleet, 2) == ["hub", "relay"]
}

test "a bank that would save nothing isn't used" {
  fleet = fleet_of("a, b,", "", [outage("a", 2)])
  expect chosen(fleet, 5) == ["a"] and chosen(fleet, 0) == []
}

fn lost_with(before: Replay, towers: [Size]) -> Int {
  var after = copy before
  for tower in towers { after.fit(tower, new_bank) }
  after.lost()
}

// Tries every set of sites, and returns the least loss with the fewest banks that achieve it.
fn least_loss(replay: Replay, banks: Int) -> (Int, Int) {
  count = replay.down.size
  var best = (replay.lost(), 0)
  for set in 0..1 << count {
    towers = List.filled_by(count, at => Size(at)).filter(at => ((set >> at) & 1) == 1)
    if towers.size <= banks { best = min(best, (lost_with(replay, towers), towers.size)) }
  }

  best
}

type Banks = Int where 0 <= it <= 8

test "no other sites would save more" (sketches: Sketches, banks: Banks) {
  replay = replay_of(sketched_fleet(sketches))
  Allocation { towers, is_best } = allocate(replay, banks, new_bank)
  expect is_best and (lost_with(replay, towers), towers.size) == least_loss(replay, banks)
}

test "a search that's cut short says so, and still beats any one bank" (
  sketches: Sketches,
  banks: Banks,
  effort: u8,
) {
  replay = replay_of(sketched_fleet(sketches))
  Allocation { towers, is_best } = allocate(replay, banks, new_bank, effort % 32)
  expect lost_with(replay, towers) <= least_loss(replay, if is_best { banks } else { 1 }).0
}

test "a route of 60 weak relays is searched in part" {
  sites = List.filled_by(60, at => if at == 0 { "s0," } else { "s{at},s{at - 1}" })
  rows = List.filled_by(60, at => commission("s{at}") + cut("s{at}", 10 + at, 11 + at))
  allocation = allocate(replay_of(fleet_of(sites.join(" "), "", rows)), 30, new_bank)
  expect not allocation.is_best and allocation.towers.sorted() == List.filled_by(30, at => Size(at))
}
