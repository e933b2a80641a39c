// Two homes lie 100 m from the square, and 20 m from each other. Nobody lives at corner 3.
const fork: List<Piece> = [
  Piece { a: 0, b: 1, meters: 100 },
  Piece { a: 0, b: 2, meters: 100 },
  Piece { a: 1, b: 2, meters: 20 },
  Piece { a: 2, b: 3, meters: 5 },
]

pub fn fork_routes(stretch: Stretch) -> Routes {
  Routes(fork, [1, 7, 3, 0], stretch) else panic("the fork is connected")
}

test "at first everyone takes their shortest way, and an empty piece isn't counted" {
  routes = fork_routes(20)
  expect routes.arriving == [11, 7, 3, 0]
  expect routes.meters_used() == 200
}

test "a detour of exactly the stretch is accepted" {
  var routes = fork_routes(20)
  expect routes.try_merge([0, 2])
  expect routes.arriving == [11, 10, 3, 0]
  expect routes.meters_used() == 120 and routes.unmerged_meters == 200
  expect routes.ways[2]?.meters == 120
}

test "a longer detour is refused" {
  var routes = fork_routes(19)
  expect not routes.try_merge([0, 2])
}

test "a merge that saves nothing is refused" {
  var routes = fork_routes(100)
  expect routes.try_merge([0, 2])
  expect not routes.try_merge([1, 2])
}

test "a merge that leaves someone out is refused" {
  var routes = fork_routes(100)
  expect not routes.try_merge([0])
}

test "there are no routes if a home is cut off, though an empty corner may be" {
  blocked = [Piece { a: 0, b: 1, meters: 10, is_open: false }]
  expect Routes(blocked, [0, 1], 50) is none
  expect Routes(blocked, [1, 0], 50) is not none
}
