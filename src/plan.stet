// Decides what to do with the banks.
//
// A bank that's in service gets the benefit of the doubt, and is counted at its maximum, so that
// scarce banks go only where the old ones are known to be too weak.
import ./allocation
import ./fleet { Fleet, seconds_per_day }
import ./input { Name }
import ./placement { Placement }
import ./replay { Replay }
import ./units { Joules, Seconds }

pub data Request { new_banks: Size, new_capacity: Joules, days: Size }

// A saving is in tower-seconds, and is on top of those of the moves before it.
pub data Move { tower: Size, takes_out: Name?, saving: Int }

pub data Plan {
  start: Seconds,
  lost_before: Int,
  lost_after: Int,
  replacements: List<Move>,
  is_best: Bool,
}

// The fleet as it would be after the moves so far.
type Draft { fleet: read Fleet, replay: Replay, placement: Placement }

pub fn make(fleet: Fleet, request: Request) -> Plan {
  claim result.replacements.size <= request.new_banks

  days = min(request.days, fleet.now.ceil_div(seconds_per_day))
  start = max(fleet.now - days * seconds_per_day, 0)
  replay = Replay.new(fleet, start, limits => limits.at_most)
  chosen = allocation.allocate(replay, request.new_banks, request.new_capacity)
  var draft = Draft { fleet, replay, placement: fleet.placement }
  replacements = draft.replace_in_order(chosen.towers, request.new_capacity)
  Plan {
    start,
    lost_before: replay.lost(),
    lost_after: draft.replay.lost(),
    replacements,
    is_best: chosen.is_best,
  }
}

// Ranks the chosen sites, so that each visit saves as much as it can.
fn Draft.replace_in_order(edit self, towers: [Size], capacity: Joules) -> List<Move> {
  claim result.size == towers.size

  var waiting = towers.sorted(), moves = List<Move>()
  while waiting.find_max_by(tower => @replay.saving(tower, capacity)) is some(best) {
    invariant moves.size + waiting.size == towers.size

    moves.push(@fit(waiting.remove(best), capacity))
  }

  moves
}

// Takes the site's bank to the store, and replays the cuts with this capacity in its place.
fn Draft.fit(edit self, tower: Size, capacity: Joules) -> Move {
  site = @fleet.network.towers[tower].name
  move = Move {
    tower,
    takes_out: @placement.bank_at(site),
    saving: @replay.saving(tower, capacity),
  }

  @placement.clear(site)
  @replay.fit(tower, capacity)
  move
}
