// The quantities that the program works in, and how far it trusts a reading of them.

pub const end_of_time = 253_402_300_799  // Times count from 1970, and this is the end of 9999.

// A million is far beyond any tower, and these ranges keep every product of them within an Int.
pub type Watts = Int where 0 <= it <= 1_000_000
pub type WattHours = Int where 0 <= it <= 1_000_000
pub type Seconds = Int where 0 <= it <= end_of_time
pub type Joules = Int where 0 <= it <= 1_000_000_000_000_000_000

// An amount that's only known to lie in a range.
pub data Energy { least: Joules, most: Joules } where least <= most

const meter_error_percent = 5

pub fn joules(energy: WattHours) -> Joules { energy * 3600 }

// What a bank really supplied, if a meter read this load for this long.
pub fn drawn(load: Watts, duration: Seconds) -> Energy {
  // The range is 5% either side of the reading, rounded outward to a whole joule.
  claim 100 * result.least <= 95 * load * duration < 100 * (result.least + 1)
  claim 100 * (result.most - 1) < 105 * load * duration <= 100 * result.most

  reading = load * duration
  error = (reading * meter_error_percent).ceil_div(100)
  Energy { least: reading - error, most: reading + error }
}

// What a bank really holds, if a test read this capacity.
pub fn measured(capacity: WattHours) -> Energy {
  claim 100 * result.least == 95 * 3600 * capacity and 100 * result.most == 105 * 3600 * capacity

  drawn(capacity, 3600)
}

expect drawn(1000, 60) == Energy { least: 57_000, most: 63_000 }
expect measured(1000) == Energy { least: joules(950), most: joules(1050) }
