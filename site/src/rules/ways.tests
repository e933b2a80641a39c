import graph

fn meters_to_each(corner_count: Size, streets: [Street]) -> List<Size?> {
  shortest_ways(corner_count, streets, List.filled_by(streets.size, k => k)).map(way => way?.meters)
}

const triangle: List<Street> = [
  Street { a: 2, b: 1, meters: 30 },
  Street { a: 0, b: 2, meters: 100 },
  Street { a: 1, b: 0, meters: 40 },
]

test "two short streets beat a long one, whichever way round they're written" {
  ways = shortest_ways(3, triangle, [0, 1, 2])
  expect ways[2] == Way { meters: 70, last: Step { from: 1, street: 0 } }
}

test "only the chosen streets are walked" {
  expect shortest_ways(3, triangle, [1]).map(way => way?.meters) == [0, none, 100]
}

test "a closed street isn't walked" {
  expect meters_to_each(2, [Street { a: 0, b: 1, meters: 5, is_open: false }]) == [0, none]
}

type FewCorners = Int where 0 <= it < 7

test "agrees with the graph library" (drawn: List<(FewCorners, FewCorners, u8, Bool)>) {
  streets =
    drawn.map(((a, b, meters, is_open)) => Street { a, b, meters: Int(meters) + 1, is_open })
  open = streets.filter(street => street.is_open)
  network = graph.Network.undirected(7, open.map(street => (street.a, street.b)))
    else panic("a corner is out of range")
  paths = network.shortest_paths([square], open.map(street => u32(street.meters)))
  for corner, meters in meters_to_each(7, streets) { expect meters == paths.cost(corner) }
}
