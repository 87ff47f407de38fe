// Builds fleets for other modules' tests.
import ./events
import ./fleet { Fleet, Records }
import ./input
import ./network
import ./units { Seconds }

pub const hour = 3600

// A row of a log. The cells are those of site, event, value and bank, and the last may be left off.
pub fn row(time: Int, cells: Str) -> Text {
  "{input.format_time(Seconds(time))},{cells}{",".repeat(3 - cells.count(","))}\n"
}

// Rows that put a site on the mains at time 0, with a load of 1,000 W and a charger of 2,000 W.
pub fn commission(site: Str) -> Text {
  row(0, "{site},load,1000") + row(0, "{site},charger,2000") + row(0, "{site},mains_on")
}

pub fn install(at_hour: Int, site: Str, bank: Str) -> Text {
  row(at_hour * hour, "{site},install,,{bank}")
}

// A power cut, with its times in hours.
pub fn cut(site: Str, start: Int, end: Int, shutdown: Int? = none) -> Text {
  rows = row(start * hour, "{site},mains_off") + row(end * hour, "{site},mains_on")
  if shutdown is some(at) { rows + row(at * hour, "{site},shutdown") } else { rows }
}

// The sites and the banks are CSV rows, with spaces between them.
pub fn fleet_of(sites: Str, banks: Str, rows: [Text]) -> Fleet {
  Fleet.new(Records {
    sites: network.parse("site,via\n{sites.replace(" ", "\n")}"),
    banks: fleet.parse_ratings("bank,rated_wh\n{banks.replace(" ", "\n")}"),
    log: events.parse("time,site,event,value,bank\n{rows.join("")}", Int.max_value()),
  })
}
