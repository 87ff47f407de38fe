// Builds fleets and plans for other modules' tests.
import ./events
import ./fleet { Fleet, Records }
import ./input
import ./network
import ./plan { Move, Plan, Request }
import ./units { Seconds, Watts }

pub const hour = 3600

// A row of a log. The cells are those of site, event, value and bank, and the last may be left off.
pub fn row(time: Int, cells: Str) -> Text {
  "{input.format_time(Seconds(time))},{cells}{",".repeat(3 - cells.count(","))}\n"
}

// Rows that put a site on the mains at time 0, with a load of 1,000 W and a charger of 2,000 W.
pub fn commission(site: Str) -> Text {
  row(0, "{site},load,1000") + row(0, "{site},charger,2000") + row(0, "{site},mains_on")
}

pub fn install(at_hour: Int, site: Str, bank: Str) -> Text {
  row(at_hour * hour, "{site},install,,{bank}")
}

// A site that's commissioned with a bank. Unless that's named, site A has the bank a, and so on.
pub fn equipped(site: Str, bank: Str? = none) -> Text {
  commission(site) + install(0, site, bank else site.lower_ascii())
}

// A power cut, with its times in hours.
pub fn cut(site: Str, start: Int, end: Int, shutdown: Int? = none) -> Text {
  rows = row(start * hour, "{site},mains_off") + row(end * hour, "{site},mains_on")
  if shutdown is some(at) { rows + row(at * hour, "{site},shutdown") } else { rows }
}

// The sites and the banks are CSV rows, with spaces between them.
pub fn fleet_of(sites: Str, banks: Str, rows: [Text]) -> Fleet {
  Fleet.new(Records {
    sites: network.parse("site,via\n{sites.replace(" ", "\n")}"),
    banks: fleet.parse_ratings("bank,rated_wh\n{banks.replace(" ", "\n")}"),
    log: events.parse("time,site,event,value,bank\n{rows.join("")}", Int.max_value()),
  })
}

pub fn request_for(
  new_banks: Size,
  new_wh: Int = 9000,
  days: Size = 30,
  chargers: Size = 0,
  watts: Watts = 0,
) -> Request {
  Request {
    new_banks,
    new_capacity: units.joules(new_wh),
    days,
    new_chargers: chargers,
    charger_watts: watts,
  }
}

pub fn plan_for(
  fleet: Fleet,
  new_banks: Size,
  new_wh: Int = 9000,
  days: Size = 30,
  chargers: Size = 0,
  watts: Watts = 0,
) -> Plan {
  plan.make(fleet, request_for(new_banks, new_wh, days, chargers, watts))
}

pub fn sites_of(fleet: Fleet, moves: [Move]) -> List<Text> {
  moves.map(move => fleet.network.towers[move.tower].name)
}

pub fn reused(fleet: Fleet, plan: Plan) -> List<Text> {
  plan.reuses.map(reuse => "{reuse.bank} to {fleet.network.towers[reuse.move.tower].name}")
}

type Hours = Int where 0 <= it <= 7
type Choice = Int where 0 <= it <= 6

// A generated site. Its bank was tested at `capacity` kWh, and it has a cut on each of a few days.
pub data Sketch { relay: Choice, capacity: Hours, cuts: [(Hours, Hours); 3] }
pub type Sketches = List<Sketch> where it.size <= 7

// Site s0 has bank b0, and so on. Each spare is a bank in the store, tested at that many kWh.
pub fn sketched_fleet(sketches: Sketches, spares: [Int] = []) -> Fleet {
  var sites = List<Text>(), rows = List<Text>()
  for at, sketch in sketches {
    relay = sketch.relay % (at + 1)
    sites.push(if relay == at { "s{at}," } else { "s{at},s{at - 1 - relay}" })
    rows.push(equipped("s{at}", "b{at}"))
    for day, (start, length) in sketch.cuts {
      rows.push(cut("s{at}", 1 + day * 16 + start, 2 + day * 16 + start + length))
    }
  }

  capacities = sketches.map(sketch => Int(sketch.capacity)) + spares
  for at, capacity in capacities { rows.push(row(99 * hour, ",test,{capacity * 1000},b{at}")) }
  banks = List.filled_by(capacities.size, at => "b{at},10000")
  fleet_of(sites.join(" "), banks.join(" "), rows)
}
