import ./routes { fork_routes }

test "the path to the door counts toward both the route and the shortest way" {
  var routes = fork_routes(20)
  expect routes.try_merge([0, 2])
  expect Journey.of(routes, 2, 26) == Journey { meters: 146, shortest_meters: 126 }
  expect Journey.of(routes, 1, 7) == Journey { meters: 107, shortest_meters: 107 }
  expect Journey.of(routes, 0, 3) == Journey { meters: 3, shortest_meters: 3 }
}
