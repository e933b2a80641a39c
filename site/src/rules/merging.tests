fn piece(a: Size, b: Size, meters: Int) -> Piece { Piece { a, b, meters } }

fn planned(pieces: [Piece], residents: [Size], stretch: Stretch) -> Routes {
  plan(pieces, residents, stretch) else panic("somebody is cut off")
}

test "neighbors walk together once the stretch allows it, by way of an empty corner" {
  pieces = [piece(0, 1, 100), piece(0, 2, 100), piece(1, 3, 10), piece(3, 2, 12)]
  expect planned(pieces, [0, 4, 5, 0], 21).meters_used() == 200
  expect planned(pieces, [0, 4, 5, 0], 22).meters_used() == 122
}

test "nobody is sent round by a link that's longer than their own street" {
  pieces = [piece(0, 1, 10), piece(0, 2, 100), piece(1, 2, 101)]
  expect planned(pieces, [0, 4, 5], 100).arriving == [9, 4, 5]
}

test "a branch is turned round if it's better reached from its tip" {
  pieces = [piece(0, 1, 100), piece(1, 2, 10), piece(0, 3, 60), piece(3, 2, 55)]
  routes = planned(pieces, [0, 1, 2, 4], 25)
  expect routes.arriving == [7, 1, 3, 7]
  expect routes.meters_used() == 125
}

type Length = Int where 10 <= it <= 60
type Few = Int where 0 <= it <= 2

// A grid of three corners by three, with the square in one of its corners.
fn grid(lengths: [Length; 12]) -> List<Piece> {
  across = List.filled_by(6, k => piece(k + k / 2, k + k / 2 + 1, lengths[k]))
  across + List.filled_by(6, k => piece(k, k + 3, lengths[6 + k]))
}

test "more stretch never uses more street" (lengths: [Length; 12], residents: [Few; 9]) {
  used = [0, 5, 20, 50, 100].map(
    stretch => planned(grid(lengths), residents.map(n => Size(n)), stretch).meters_used()
  )
  expect used == used.sorted().reversed()
}

test "no swap of one piece for another is left that would help" (
  lengths: [Length; 12],
  residents: [Few; 9],
  stretch: Stretch,
) {
  var routes = planned(grid(lengths), residents.map(n => Size(n)), stretch)
  used = List.filled_by(9, corner => routes.piece_into(corner)).filter_map(index => index)
  for dropped in used {
    for added in 0..12 {
      expect not routes.try_merge(used.filter(index => index != dropped) + [added])
    }
  }
}
