// Blames each second that a tower is out on one site and one cause.
//
// The site is the one nearest the link, of those on the tower's route that are down then.
import ./downtime { Downtime }
import ./replay { Replay }

// The cut is too long if the site would be down even had its bank been full when the cut began.
pub data Loss { not_recharged: Int = 0, cut_too_long: Int = 0 }

pub fn Loss.total(self) -> Int { @not_recharged + @cut_too_long }

pub fn Loss.plus(self, other: Loss) -> Loss {
  Loss {
    not_recharged: @not_recharged + other.not_recharged,
    cut_too_long: @cut_too_long + other.cut_too_long,
  }
}

// The tower-seconds that each site is blamed for.
pub fn by_site(replay: Replay) -> List<Loss> {
  towers = replay.network.towers
  own = List.filled_by(towers.size, site => own_loss(replay, site))
  var blamed = List.filled(towers.size, Loss {})
  for tower in 0..towers.size {
    var next: Size? = tower
    while next is some(site) {
      blamed[site] = blamed[site].plus(own[site])
      next = towers[site].relay
    }
  }

  blamed
}

// The seconds when a site is down and all its relays are up. Each tower behind it loses them too.
fn own_loss(replay: Replay, site: Size) -> Loss {
  relays_out = replay.network.towers[site].relay.map(relay => replay.out[relay]) else Downtime.new()
  down = replay.down[site]
  not_recharged = down.seconds_outside(relays_out.union(replay.down_from_full(site)))
  Loss { not_recharged, cut_too_long: down.seconds_outside(relays_out) - not_recharged }
}
