import graph

fn meters_to_each(corner_count: Size, pieces: [Piece]) -> List<Size?> {
  shortest_ways(corner_count, pieces, List.filled_by(pieces.size, k => k)).map(way => way?.meters)
}

const triangle: List<Piece> = [
  Piece { a: 2, b: 1, meters: 30 },
  Piece { a: 0, b: 2, meters: 100 },
  Piece { a: 1, b: 0, meters: 40 },
]

test "two short pieces beat a long one, whichever way round they're written" {
  ways = shortest_ways(3, triangle, [0, 1, 2])
  expect ways[2] == Way { meters: 70, last: Step { from: 1, piece: 0 } }
}

test "only the chosen pieces are walked" {
  expect shortest_ways(3, triangle, [1]).map(way => way?.meters) == [0, none, 100]
}

test "a closed piece isn't walked" {
  expect meters_to_each(2, [Piece { a: 0, b: 1, meters: 5, is_open: false }]) == [0, none]
}

type FewCorners = Int where 0 <= it < 7

test "agrees with the graph library" (drawn: List<(FewCorners, FewCorners, u8, Bool)>) {
  pieces = drawn.map(((a, b, meters, is_open)) => Piece { a, b, meters: Int(meters) + 1, is_open })
  open = pieces.filter(piece => piece.is_open)
  network = graph.Network.undirected(7, open.map(piece => (piece.a, piece.b)))
    else panic("a corner is out of range")
  paths = network.shortest_paths([square], open.map(piece => u32(piece.meters)))
  for corner, meters in meters_to_each(7, pieces) { expect meters == paths.cost(corner) }
}
