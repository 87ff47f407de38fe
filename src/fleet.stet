// Everything that's remembered between runs, and what follows from it about each bank.
//
// The limits are worked out afresh from the whole log. A site that's down sends its rows late, and
// a late shutdown has to be able to undo what its cut seemed to prove.
import bytes { Bytes }
import csv
import ./capacity { Evidence, Limits }
import ./events { Log }
import ./input { Name, Refusal }
import ./network { Listing, Network }
import ./placement { Placement, Stay }
import ./timeline { Stretch, Timeline }
import ./units { Seconds, WattHours }

pub const minimum_lasts_days = 180
pub const seconds_per_day = 24 * 60 * 60

pub data Rating { bank: Name, rated_wh: WattHours }
Rating is csv.Csv

pub data Records { sites: List<Listing> = [], banks: List<Rating> = [], log: Log = Log.new() }
pub Records is Bytes { is_saved = true }

pub data Fleet {
  network: Network,
  timelines: Map<Name, Timeline>,  // There's one for each listed site, and each site in the log.
  placement: Placement,
  fitted: Map<Name, Seconds>,  // When each bank was last installed, if it ever was.
  limits: Map<Name, Limits>,   // For each listed bank, in order of name.
  now: Seconds,                // The end of the log.
}

pub fn parse_ratings(text: Str) -> List<Rating> {
  var ratings = List<Rating>()
  input.each_row<Rating>(text, [], rating => ratings.push(rating))
  ratings
}

// Fails if the records contradict each other.
pub fn Fleet.new(records: Records) -> Fleet {
  records.log.check_readings()
  history = placement.follow(records.log.banks)
  var fleet = Fleet {
    network: Network.new(records.sites),
    timelines: Map.of_pairs(
      records.log.sites.map((site, entries) => (site, timeline.build(entries)))
    ),
    placement: history.placement,
    fitted: Map.of_pairs(history.stays.map((bank, stays) => (bank, stays[stays.size - 1].from))),
    limits: Map(),
    now: records.log.end() else 0,
  }

  for listing in records.sites {
    _ = fleet.timelines.get_or_insert(listing.site, Timeline.new())
  }

  for Rating { bank, rated_wh } in records.banks.sorted_by(rating => rating.bank[..]) {
    if fleet.limits.has(bank) { fail Refusal { reason: "{bank} is listed twice" } }
    var limits = Limits.new(units.joules(rated_wh))
    for evidence in fleet.evidence(bank, history.stays.get(bank) else [], records.log) {
      limits.learn(evidence)
    }

    fleet.limits[bank] = limits
  }

  fleet.check_listed(history.stays)
  fleet
}

// A site or a bank may be dropped from its list, but only once the two have parted.
fn Fleet.check_listed(self, stays: Map<Name, List<Stay>>) {
  sites = Set.of(@network.towers.map(tower => tower.name))
  for bank, bank_stays in stays {
    if bank_stays.last() is some(stay) and stay.to is none {
      if not (@limits.has(bank) and sites.has(stay.site)) {
        fail Refusal { reason: "{bank} is still at {stay.site}, so both have to be listed" }
      }
    }
  }
}

// All that happened to a bank, in order, wherever it was.
fn Fleet.evidence(self, bank: Name, stays: [Stay], log: Log) -> List<Evidence> {
  var dated: List<(Int, Evidence)> = [(@now - minimum_lasts_days * seconds_per_day, :aged)]
  for stay in stays {
    dated.push((stay.from, :unwatched))
    site = @timelines.get(stay.site) else continue
    for stretch in site.between(stay.from, stay.to else units.end_of_time) {
      if evidence_of(stretch) is some(evidence) { dated.push((stretch.start, evidence)) }
    }
  }

  for entry in log.banks {
    if entry.event is :tested(capacity) and entry.bank == bank {
      dated.push((entry.time, :tested(units.measured(capacity))))
    }
  }

  dated.sort_by_int(pair => pair.0)
  dated.map(pair => pair.1)
}

fn evidence_of(stretch: Stretch) -> Evidence? {
  match stretch.supply {
    :charging(charger) => :recharged(units.stored(charger, stretch.duration()))
    :battery(load) => :survived(units.drawn(load, stretch.duration()))
    :ran_out => :shut_down
    :down(_) => none
    :unknown => :unwatched
  }
}
