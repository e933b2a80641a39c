// Slow, plain ways to work out what an Evening does, for tests to compare it with. Some look like
// the code that they check. Keep them apart from it, so that one slip can't change both.
import graph
import ../rules/report { Report }
import ../rules/routes { Routes }
import ../rules/pieces { square }
import ../rules/ways { Way }
import ./evening { Evening }
import ./houses { address_of }

// ## Shortest ways, and who is cut off

// The shortest way to each house's door, coming in from whichever end of its street is better. This
// goes by the town's own streets, and the graph library. `closings` says how far along each street
// its bar or drift is, if it has one.
pub fn ways_to_doors(closings: [F32?], evening: Evening) -> List<Int?> {
  streets = evening.town.streets
  open = List.filled_by(streets.size, k => k).filter(k => closings[k] is none).map(k => streets[k])
  network = graph.Network.undirected(
    evening.town.corners.size,
    open.map(street => (street.a, street.b)),
  ) else panic("a corner is out of range")
  paths = network.shortest_paths([square], open.map(street => u32(street.meters)))

  evening.houses.map(house => {
    address = address_of(house, evening.town)
    street = streets[address.street]
    ends = [(street.a, address.along), (street.b, street.meters - address.along)]
    sides = match closings[address.street] {
      some(along) => if F32(address.along) < along { ends[..1] } else { ends[1..] }
      none => ends[..]
    }

    sides.filter_map(((end, meters)) => (try paths.cost(end)) + meters + address.path).min()
  })
}

pub fn closings_of(evening: Evening) -> List<F32?> {
  var closings: List<F32?> = List.filled(evening.town.streets.size, none)
  for street in evening.drifted_streets() {
    closings[street] = evening.network.drifts[street]?.site.along
  }

  for gate in evening.town.gates {
    middle = F32(evening.town.streets[gate.street].meters) / 2
    if not evening.is_open(gate) { closings[gate.street] = middle }
  }

  closings
}

pub fn shortest_ways_to_doors(evening: Evening) -> List<Int> {
  ways_to_doors(closings_of(evening), evening).map(way => way else panic("a house is cut off"))
}

pub fn houses_over_river(evening: Evening) -> Int {
  evening.houses.count(house => evening.town.land.south_of_river(house.at) < 0)
}

// ## Figures and reports

pub data Figures { used: Int, unmerged: Int, longest_detour: Int }

// Works out the page's figures the plain way, by following each household home. The lengths of the
// shortest ways come from the graph library.
pub fn plain_figures(evening: Evening) -> Figures {
  routes = evening.routes
  open = routes.pieces.filter(piece => piece.is_open)
  network = graph.Network.undirected(routes.ways.size, open.map(piece => (piece.a, piece.b)))
    else panic("a corner is out of range")
  paths = network.shortest_paths([square], open.map(piece => u32(piece.meters)))

  var used = Set<Size>(), unmerged = Set<Size>(), longest_detour = 0
  for index, house in evening.houses {
    if evening.households[index] == 0 { continue }
    doorstep = evening.network.doorsteps[index]
    route = pieces_to(doorstep, routes.ways)
    for piece in route { used.add(piece) }
    for piece in pieces_to(doorstep, routes.shortest) { unmerged.add(piece) }

    walked = route.sum(piece => routes.pieces[piece].meters) + house.path_meters
    least = (paths.cost(doorstep) else panic("somebody is cut off")) + house.path_meters
    while walked * 100 > least * (100 + longest_detour) { longest_detour += 1 }
  }

  Figures { used: meters_in(used, routes), unmerged: meters_in(unmerged, routes), longest_detour }
}

// Works out a report the plain way, by following each household home before and after.
pub fn plain_report(before: Evening, after: Evening) -> Report {
  var singers = 0, meters = 0
  for index, doorstep in before.network.doorsteps {
    household = before.households[index]
    if household == 0 { continue }
    if pieces_to(doorstep, before.routes.ways) != pieces_to(doorstep, after.routes.ways) {
      singers += household
      meters += household * (after.journey_to(index).meters - before.journey_to(index).meters)
    }
  }

  farther = (F64(meters) / F64(max(singers, 1))).round().to_int_clamped()
  Report { singers, farther, street: plain_figures(after).used - plain_figures(before).used }
}

fn pieces_to(corner: Size, ways: [Way?]) -> List<Size> {
  step = ways[corner]?.last else return []
  pieces_to(step.from, ways) + [step.piece]
}

fn meters_in(pieces: Set<Size>, routes: Routes) -> Int {
  var total = 0
  for index in pieces { total += routes.pieces[index].meters }
  total
}
