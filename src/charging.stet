// How much of a charger's offer ends up in a bank.
import ./units { Energy, Joules, Seconds, Watts }

// A bank can be counted on to take half of its rating in an hour, and no more.
const hours_to_take_rating = 2

// How much of an offer a bank with this rating can be counted on to take.
fn taken(rated: Joules, charger: Watts, duration: Seconds) -> Joules {
  rated_wh = rated / 3600

  // It divides last, so that an odd rating loses nothing to rounding.
  min(charger * hours_to_take_rating, rated_wh) * duration / hours_to_take_rating
}

// What a new charger is counted for, at a bank with this rating.
pub fn usable_watts(rated: Joules, charger: Watts) -> Watts { taken(rated, charger, 1) }

// What the limits allow that a bank stored, if it had room. It stores at least half of what it
// takes, even as it nears full. At best it stores the whole offer, whatever its rating.
pub fn stored_range(rated: Joules, charger: Watts, duration: Seconds) -> Energy {
  claim result.least == min(charger * duration / 2, rated / 3600 * duration / 4)
  claim result.most == charger * duration

  Energy { least: taken(rated, charger, duration) / 2, most: charger * duration }
}

// A replay needs one figure, so it goes midway between half of the offer and all of it, whatever
// the bank's rating.
pub fn stored_in_replay(charger: Watts, duration: Seconds) -> Joules {
  // It's three quarters of the offer, rounded down.
  claim 4 * result <= 3 * charger * duration < 4 * (result + 1)

  charger * duration * 3 / 4
}

expect usable_watts(units.joules(1001), 2000) == 500
expect stored_range(units.joules(1000), 2000, 60) == Energy { least: 15_000, most: 120_000 }
expect stored_in_replay(1000, 60) == 45_000
