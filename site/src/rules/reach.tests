test "each house beyond a closed piece is counted, and a corner with no house isn't" {
  lane = [
    Piece { a: 0, b: 1, meters: 10 },
    Piece { a: 1, b: 2, meters: 10, is_open: false },
    Piece { a: 2, b: 3, meters: 10 },
  ]

  expect count_cut_off([1, 3, 3, 0], 4, lane) == 2
  expect count_cut_off([1], 4, lane) == 0
  expect count_cut_off([1, 3, 3, 0], 4, lane + [Piece { a: 3, b: 0, meters: 90 }]) == 0
}
