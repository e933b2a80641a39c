// Corner 1 is reached straight from the square, or by way of corner 3, which takes `round` meters.
// Corner 2 lies beyond it, and corner 4 is by itself.
fn loop_routes(is_straight_open: Bool, round: Int) -> Routes {
  pieces = [
    Piece { a: 0, b: 1, meters: 20, is_open: is_straight_open },
    Piece { a: 1, b: 2, meters: 7 },
    Piece { a: 0, b: 3, meters: 10 },
    Piece { a: 3, b: 1, meters: round - 10 },
    Piece { a: 0, b: 4, meters: 50 },
  ]

  Routes(pieces, [0, 2, 3, 0, 100], 0) else panic("somebody is cut off")
}

test "a route that differs only at its start counts, and the average is of those who changed" {
  (straight, round) = (loop_routes(true, 32), loop_routes(false, 32))
  expect Report.between(straight, round) == Report { singers: 5, farther: 12, street: 12 }
  expect Report.between(round, straight) == Report { singers: 5, farther: -12, street: -12 }
  expect Report.between(round, round) == Report { singers: 0, farther: 0, street: 0 }
}

test "another way counts even if it's just as long" {
  report = Report.between(loop_routes(true, 20), loop_routes(false, 20))
  expect report == Report { singers: 5, farther: 0, street: 0 }
}

test "an average is rounded to the nearest meter, with halves away from zero" {
  expect [-6, -5, -2, -1, 0, 1, 2, 5, 6].map(total => rounded_average(total, 4))
    == [-2, -1, -1, 0, 0, 0, 1, 1, 2]
}
