// The town's streets as the routes see them, cut into pieces at every doorstep. A doorstep is the
// place in the middle of a street that's just in front of a door. To the rules it's one more
// corner, so a way home can come in from either end of the street, and stops at the door.
import shading { Vec2 }
import ./houses { House }
import ../rules/streets { Street }
import ./sites { Site, find_site }
import ./town { Town }

// Where a street's drift lies when it has one, and the piece of the street that it closes.
pub data Drift { site: Site, piece: Size }

// The town's corners keep their numbers. A street's number goes to the piece that has its middle,
// and so its gate. `stops` has the corners along each of the town's streets, from one end to the
// other, `drifts` has the drift that each has room for, and `doorsteps` has each house's corner.
pub data Network {
  corners: List<Vec2>,
  streets: List<Street>,
  stops: List<List<Size>> = [],
  drifts: List<Drift?> = [],
  doorsteps: List<Size>,
}

pub spec fn Network.is_drift_piece(self, piece: Int) -> Bool {
  @drifts.any(drift => drift?.piece == piece)
}

pub fn Network.of(town: Town, houses: [House]) -> Network {
  claim result.doorsteps.size == houses.size
  claim every gate in town.gates {
    if gate.street < town.streets.size { not result.is_drift_piece(gate.street) }
  }

  var network = Network {
    corners: town.corners,
    streets: town.streets,
    doorsteps: List.filled(houses.size, 0),
  }

  var addresses = List.filled(town.streets.size, List<(Int, Size)>())
  for index, house in houses { addresses[house.street].push((house.along, index)) }
  for index in 0..town.streets.size {
    site = find_site(index, addresses[index].map(((along, _)) => along), town)
    network.cut(index, addresses[index].sorted(), site)
  }

  network
}

// `addresses` says how far along the street each of its houses is, nearest first.
fn Network.cut(edit self, index: Size, addresses: [(Int, Size)], site: Site?) {
  claim @doorsteps.size == old @doorsteps.size, @streets.size >= old @streets.size

  // Of the pieces that there were, only this street's own can gain a drift.
  claim every piece in 0..old @streets.size {
    if @is_drift_piece(piece) {
      old @is_drift_piece(piece) or (piece == index and site is not none)
    }
  }

  street = copy @streets[index]
  (from, heading) =
    (@corners[street.a], (@corners[street.b] - @corners[street.a]).normalize_or_zero())
  var stops: List<(Int, Size)> = [(0, street.a)]
  for (along, house) in addresses {
    // Houses that face each other share a doorstep.
    if stops.last()?.0 != along {
      stops.push((along, @corners.size))
      @corners.push(from + heading * F32(along))
    }

    @doorsteps[house] = @corners.size - 1
  }

  stops.push((street.meters, street.b))
  @stops.push(stops.map(((_, corner)) => corner))
  var drift: Drift? = none
  for k in 1..stops.size {
    ((start, a), (end, b)) = (stops[k - 1], stops[k])
    has_middle = start * 2 < street.meters <= end * 2
    if site is some(found) and F32(start) < found.along < F32(end) {
      drift = Drift { site: found, piece: if has_middle { index } else { @streets.size } }
    }

    if has_middle {
      @streets[index] = Street { a, b, meters: end - start, is_open: street.is_open }
    } else {
      @streets.push(Street { a, b, meters: end - start })
    }
  }

  @drifts.push(drift)
}
