fn street(a: Size, b: Size, meters: Int) -> Street { Street { a, b, meters } }

fn planned(streets: [Street], residents: [Size], stretch: Stretch) -> Routes {
  plan(streets, residents, stretch) else panic("somebody is cut off")
}

test "neighbors walk together once the stretch allows it, by way of an empty corner" {
  streets = [street(0, 1, 100), street(0, 2, 100), street(1, 3, 10), street(3, 2, 12)]
  expect planned(streets, [0, 4, 5, 0], 21).meters_used() == 200
  expect planned(streets, [0, 4, 5, 0], 22).meters_used() == 122
}

test "nobody is sent round by a link that's longer than their own street" {
  streets = [street(0, 1, 10), street(0, 2, 100), street(1, 2, 101)]
  expect planned(streets, [0, 4, 5], 100).arriving == [9, 4, 5]
}

test "a branch is turned round if it's better reached from its tip" {
  streets = [street(0, 1, 100), street(1, 2, 10), street(0, 3, 60), street(3, 2, 55)]
  routes = planned(streets, [0, 1, 2, 4], 25)
  expect routes.arriving == [7, 1, 3, 7]
  expect routes.meters_used() == 125
}

type Length = Int where 10 <= it <= 60
type Few = Int where 0 <= it <= 2

// A grid of three corners by three, with the square in one of its corners.
fn grid(lengths: [Length; 12]) -> List<Street> {
  across = List.filled_by(6, k => street(k + k / 2, k + k / 2 + 1, lengths[k]))
  across + List.filled_by(6, k => street(k, k + 3, lengths[6 + k]))
}

test "more stretch never uses more street" (lengths: [Length; 12], residents: [Few; 9]) {
  used = [0, 5, 20, 50, 100].map(
    stretch => planned(grid(lengths), residents.map(n => Size(n)), stretch).meters_used()
  )
  expect used == used.sorted().reversed()
}

test "no swap of one street for another is left that would help" (
  lengths: [Length; 12],
  residents: [Few; 9],
  stretch: Stretch,
) {
  var routes = planned(grid(lengths), residents.map(n => Size(n)), stretch)
  used = List.filled_by(9, corner => routes.street_into(corner)).filter_map(index => index)
  for dropped in used {
    for added in 0..12 {
      expect not routes.try_merge(used.filter(index => index != dropped) + [added])
    }
  }
}
