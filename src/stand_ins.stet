// Finds the sites where a used bank would save as much as a new one, which could then go elsewhere.
// These are only suggestions, which the plan takes up if it then loses less.
import ./allocation { quick_effort }
import ./draft { Transfer }
import ./input { Name }
import ./replay { Replay }
import ./units { Joules }

// Each bank that could stand in at one of these towers, once they all have new banks. `store` has
// what each used bank can be relied on for, weakest first.
pub fn find_each(
  take replay: Replay,
  store: [(Name, Joules)],
  towers: [Size],
  new_capacity: Joules,
) -> List<Transfer> {
  for tower in towers { replay.fit(tower, new_capacity) }
  towers.flat_map(tower => {
    store[count_too_weak(replay, store, tower)..].map(((bank, capacity)) => Transfer {
      bank,
      capacity,
      tower,
    })
  })
}

// As many stand-ins as can be sent together, starting with these towers. A new bank that's freed
// goes on to the next best site, where another used one may free it again.
pub fn find_together(
  take replay: Replay,
  take store: List<(Name, Joules)>,
  towers: [Size],
  new_capacity: Joules,
) -> List<Transfer> {
  var transfers = List<Transfer>(), chosen = towers.sorted()
  while not store.is_empty() {
    for tower in chosen { replay.fit(tower, new_capacity) }

    // Once a tower's relay is mended, its stand-in may no longer be enough.
    transfers.retain(transfer => not chosen.has(transfer.tower))
    var freed: Size = 0
    for tower in chosen {
      weakest = count_too_weak(replay, store, tower)
      if weakest == store.size { continue }
      (bank, capacity) = store.remove(weakest)
      replay.fit(tower, capacity)
      transfers.push(Transfer { bank, capacity, tower })
      freed += 1
    }

    if freed == 0 { break }
    chosen = allocation.allocate(replay, freed, new_capacity, quick_effort).towers.sorted()
  }

  transfers
}

// How many of the store's banks would lose more at this tower than the one that it has.
fn count_too_weak(replay: Replay, store: [(Name, Joules)], tower: Size) -> Size {
  store.partition_point(pair => replay.saving(tower, pair.1) < 0)
}
