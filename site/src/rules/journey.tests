import ./routes { fork_routes }

test "the path to the door counts toward both the route and the shortest way" {
  var routes = fork_routes(20)
  expect routes.try_merge([0, 2])
  expect Journey.of(routes, 2, 26) == Journey { meters: 146, shortest_meters: 126 }
  expect Journey.of(routes, 1, 7) == Journey { meters: 107, shortest_meters: 107 }
  expect Journey.of(routes, 0, 3) == Journey { meters: 3, shortest_meters: 3 }
}

test "a detour is a percentage of the shortest way, and is rounded up" {
  expect Journey { meters: 126, shortest_meters: 126 }.detour() == 0
  expect Journey { meters: 1001, shortest_meters: 1000 }.detour() == 1
  expect Journey { meters: 146, shortest_meters: 126 }.detour() == 16
  expect Journey { meters: 120, shortest_meters: 100 }.detour() == 20
}
