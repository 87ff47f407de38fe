// Chooses the sites where a few new banks would have saved the most service.
//
// Taking the best site first isn't enough: if two weak relays on one route fail together, neither
// is worth much until the other has a new bank too. So this tries each weak site both ways, working
// down each route, and keeps the best choice for every number of banks.
import ./downtime { Downtime }
import ./replay { Replay }
import ./units { Joules }

// The most ways to equip one route that are tried. That's all of them, for up to 12 weak sites.
pub const usual_effort = 4096

// This tries only the ways to equip 6 weak sites, for banks that may be placed many times over.
pub const quick_effort = 64

pub data Allocation { towers: List<Size>, is_best: Bool }

data Choice { lost: Int, towers: List<Size> }

// Item n is the best choice that uses at most n banks. More banks than that would be no help.
type Choices = List<Choice> where it.size > 0

spec fn keeps_to(choices: [Choice], banks: Int) -> Bool {
  choices.size <= banks + 1 and every n, choice in choices { choice.towers.size <= n }
}

// For each tower, when it would be down with a new bank, or none if that would be no improvement.
data Search { replay: read Replay, renewed: List<Downtime?> }

// What has been decided about the relays above a tower. Going down a route, a turn is a change from
// keeping weak banks to replacing them, or back.
data Route { banks: Size, turns: Int, is_replacing: Bool = false }

pub fn allocate(
  replay: Replay,
  banks: Size,
  capacity: Joules,
  effort: Int = usual_effort,
) -> Allocation {
  claim result.towers.size <= banks

  renewed = List.filled_by(replay.down.size, tower => {
    down = replay.down_with(tower, capacity)
    if down.seconds() < replay.down[tower].seconds() { down } else { none }
  })

  search = Search { replay, renewed }
  var choices: Choices = [Choice { lost: 0, towers: [] }], is_best = true
  for root, tower in replay.network.towers {
    if tower.relay is not none { continue }
    depth = search.weak_depth(root)
    turns = affordable_turns(depth, banks, effort)
    if turns < depth and turns / 2 < banks { is_best = false }
    choices = combine(choices, search.explore(root, Downtime.new(), Route { banks, turns }), banks)
  }

  Allocation { towers: choices[choices.size - 1].towers, is_best }
}

// The most weak sites on any one route down from this tower.
fn Search.weak_depth(self, tower: Size) -> Int {
  below = @replay.network.dependents[tower].map(dependent => @weak_depth(dependent)).max() else 0
  below + Int(@renewed[tower] is not none)
}

// Of `depth` sites, there are "depth choose n" ways to take n turns, and as many to place n banks.
// Two turns are always allowed, so that any unbroken run of weak sites can be replaced.
fn affordable_turns(depth: Int, banks: Size, effort: Int) -> Int {
  var ways = 1, total = 1
  for n in 1..=min(depth, banks * 2) {
    ways = ways * (depth - n + 1) / n
    total += ways
    if total > effort {
      return if n > banks { depth } else { max(n - 1, 2) }
    }
  }

  depth
}

// The best choices for a tower and all that's behind it, if its relays are out at these times.
fn Search.explore(self, tower: Size, relays_out: Downtime, route: Route) -> Choices {
  claim keeps_to(result, route.banks)

  kept_out = relays_out.union(@replay.down[tower])
  renewed = @renewed[tower] else return @explore_behind(tower, kept_out, route)
  renewed_out = relays_out.union(renewed)
  if route.banks == 0 or renewed_out == kept_out { return @explore_behind(tower, kept_out, route) }

  keeping = route.then(is_replacing: false)
  replacing = Route { ..route.then(is_replacing: true), banks: route.banks - 1 }
  if replacing.turns < 0 { return @explore_behind(tower, kept_out, keeping) }
  better_of(
    @explore_behind(tower, kept_out, keeping),
    tower,
    @explore_behind(tower, renewed_out, replacing),
  )
}

fn Route.then(self, is_replacing: Bool) -> Route {
  Route { banks: @banks, turns: @turns - Int(is_replacing != @is_replacing), is_replacing }
}

fn Search.explore_behind(self, tower: Size, out: Downtime, route: Route) -> Choices {
  claim keeps_to(result, route.banks)

  var choices: Choices = [Choice { lost: out.seconds(), towers: [] }]
  for dependent in @replay.network.dependents[tower] {
    choices = combine(choices, @explore(dependent, out, route), route.banks)
  }

  choices
}

// Merges the choices that keep a tower's bank with those that spend one more to replace it.
fn better_of(kept: Choices, tower: Size, replaced: Choices) -> Choices {
  claim every banks: Int {
    if keeps_to(kept, banks) and keeps_to(replaced, banks - 1) { keeps_to(result, banks) }
  }

  List.filled_by(max(kept.size, replaced.size + 1), n => {
    without = kept[min(n, kept.size - 1)]
    if n == 0 { return without }
    rest = replaced[min(n, replaced.size) - 1]

    // Of two choices that lose the same, the one with fewer banks wins.
    if (rest.lost, rest.towers.size + 1) < (without.lost, without.towers.size) {
      Choice { lost: rest.lost, towers: rest.towers + [tower] }
    } else {
      without
    }
  })
}

// Shares the banks between two sets of towers, neither of which relays for the other.
fn combine(left: Choices, right: Choices, banks: Size) -> Choices {
  claim if keeps_to(left, banks) and keeps_to(right, banks) { keeps_to(result, banks) }

  List.filled_by(min(left.size + right.size - 2, banks) + 1, n => {
    var best = max(n - (left.size - 1), 0)
    for share in best + 1..=min(n, right.size - 1) {
      if cost(left[n - share], right[share]) < cost(left[n - best], right[best]) { best = share }
    }

    Choice {
      lost: left[n - best].lost + right[best].lost,
      towers: left[n - best].towers + right[best].towers,
    }
  })
}

fn cost(a: Choice, b: Choice) -> (Int, Int) { (a.lost + b.lost, a.towers.size + b.towers.size) }
