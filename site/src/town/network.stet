// The town's streets as the routes see them, cut into pieces at every doorstep. A doorstep is the
// place in the middle of a street that's just in front of a door. To the rules it's one more
// corner, so a way home can come in from either end of the street, and stops at the door.
import shading { Vec2 }
import ../rules/pieces { Piece }
import ./houses { House }
import ./sites { Site, find_site }
import ./town { Gate, Town }

// Where a street's drift lies when it has one, and the piece of the street that it closes.
pub data Drift { site: Site, piece: Size }

// The town's corners keep their numbers, and a street's number goes to the piece that has its
// middle. `stops` has the corners along each street, from one end to the other, `drifts` has the
// drift that each street has room for, and `doorsteps` has each house's corner.
pub data Network {
  corners: List<Vec2>,
  pieces: List<Piece>,
  stops: List<List<Size>> = [],
  drifts: List<Drift?> = [],
  doorsteps: List<Size>,
}

// The piece that a gate closes. That's the middle one of its street, so it has the same number.
pub fn piece_of(gate: Gate) -> Size { gate.street }

pub spec fn Network.is_drift_piece(self, piece: Int) -> Bool {
  @drifts.any(drift => drift?.piece == piece)
}

pub fn Network.of(town: Town, houses: [House]) -> Network {
  claim result.doorsteps.size == houses.size
  claim every gate in town.gates {
    if gate.street < town.streets.size { not result.is_drift_piece(piece_of(gate)) }
  }

  var network = Network {
    corners: town.corners,
    pieces: town.streets,
    doorsteps: List.filled(houses.size, 0),
  }

  var addresses = List.filled(town.streets.size, List<(Int, Size)>())
  for index, house in houses { addresses[house.street].push((house.along, index)) }
  for street in 0..town.streets.size {
    site = find_site(street, addresses[street].map(((along, _)) => along), town)
    network.cut(street, addresses[street].sorted(), site)
  }

  network
}

// Cuts a street that's still one piece. `addresses` says how far along it each of its houses is,
// nearest first.
fn Network.cut(edit self, street: Size, addresses: [(Int, Size)], site: Site?) {
  claim @doorsteps.size == old @doorsteps.size, @pieces.size >= old @pieces.size

  // Of the pieces that there were, only this street's own can gain a drift.
  claim every piece in 0..old @pieces.size {
    if @is_drift_piece(piece) {
      old @is_drift_piece(piece) or (piece == street and site is not none)
    }
  }

  whole = copy @pieces[street]
  (from, heading) = (@corners[whole.a], (@corners[whole.b] - @corners[whole.a]).normalize_or_zero())
  var stops: List<(Int, Size)> = [(0, whole.a)]
  for (along, house) in addresses {
    // Houses that face each other share a doorstep.
    if stops.last()?.0 != along {
      stops.push((along, @corners.size))
      @corners.push(from + heading * F32(along))
    }

    @doorsteps[house] = @corners.size - 1
  }

  stops.push((whole.meters, whole.b))
  @stops.push(stops.map(((_, corner)) => corner))
  var drift: Drift? = none
  for k in 1..stops.size {
    ((start, a), (end, b)) = (stops[k - 1], stops[k])
    has_middle = start * 2 < whole.meters <= end * 2
    if site is some(found) and F32(start) < found.along < F32(end) {
      drift = Drift { site: found, piece: if has_middle { street } else { @pieces.size } }
    }

    if has_middle {
      @pieces[street] = Piece { a, b, meters: end - start, is_open: whole.is_open }
    } else {
      @pieces.push(Piece { a, b, meters: end - start })
    }
  }

  @drifts.push(drift)
}
