// A whole walk home: along the streets to a corner, and then by a house's own path to its door.
import ./pieces { Meters, is_walk, length_of }
import ./routes { Routes }
import ./ways { no_walk_is_shorter, walk_to }

pub data Journey { meters: Int, shortest_meters: Int } where 0 < shortest_meters <= meters

pub spec fn Journey.is_within(self, stretch: Int) -> Bool {
  @meters * 100 <= @shortest_meters * (100 + stretch)
}

// How much longer it is than the shortest way, as a percentage that's rounded up.
pub fn Journey.detour(self) -> Int {
  claim result >= 0, @is_within(result), not @is_within(result - 1)

  ((@meters - @shortest_meters) * 100).ceil_div(@shortest_meters)
}

// The journey of somebody whose door is `path` meters on from a corner.
pub fn Journey.of(routes: Routes, corner: Size, path: Meters) -> Journey {
  require corner < routes.residents.size and routes.residents[corner] > 0
  spec route = walk_to(corner, routes.ways, routes.pieces)
  spec shortest = walk_to(corner, routes.shortest, routes.pieces)

  // Both figures are the lengths of real walks, and no walk is shorter than the second.
  claim is_walk(route, routes.pieces, corner)
    and result.meters == length_of(route, routes.pieces) + path
  claim is_walk(shortest, routes.pieces, corner)
    and result.shortest_meters == length_of(shortest, routes.pieces) + path
  claim every walk: List<Int> {
    if is_walk(walk, routes.pieces, corner) {
      result.shortest_meters <= length_of(walk, routes.pieces) + path
    }
  }

  claim result.is_within(routes.stretch)

  (some(way), some(least)) = (routes.ways[corner], routes.shortest[corner]) else never
  prove every walk: List<Int> {
    if is_walk(walk, routes.pieces, corner) { least.meters <= length_of(walk, routes.pieces) }
  } by {
    no_walk_is_shorter(routes.shortest, routes.pieces, walk, corner)
  }

  Journey { meters: way.meters + path, shortest_meters: least.meters + path }
}
