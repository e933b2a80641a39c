// What came of opening or closing streets.
import ./pieces { Piece, length_of }
import ./routes { Routes }
import ./ways { Way, are_ways, walk_to }

// `singers` go another way, and walk `farther` meters more on average. `street` is how many more
// meters of street are used. Those two are negative for less.
pub data Report { singers: Int, farther: Int, street: Int }

pub spec fn Report.is_exact(self, before: Routes, after: Routes) -> Bool {
  @singers == singers_rerouted(before, after, before.residents.size)
    and (@singers == 0
      or is_rounded(@farther, meters_added(before, after, before.residents.size), @singers))
    and @street == after.street_used() - before.street_used()
}

spec fn route(home: Int, routes: Routes) -> [Int] {
  if 0 <= home < routes.ways.size { walk_to(home, routes.ways, routes.pieces) } else { [] }
}

// The singers whose route differs anywhere, of those who live at the first `count` corners.
spec fn singers_rerouted(before: Routes, after: Routes, count: Int) -> Int {
  range_list(0, count)
    .sum(home => if route(home, before) == route(home, after) { 0 } else { before.residents[home] })
}

// How much farther those singers walk between them. The path to a door is the same on any route.
spec fn meters_added(before: Routes, after: Routes, count: Int) -> Int {
  range_list(0, count).sum(home => {
    (was, now) = (route(home, before), route(home, after))
    added = length_of(now, after.pieces) - length_of(was, before.pieces)
    if was == now { 0 } else { before.residents[home] * added }
  })
}

// Whether `average` is the whole number nearest to total / count, with halves away from zero.
spec fn is_rounded(average: Int, total: Int, count: Int) -> Bool {
  twice_error = (average * count - total) * 2
  if total >= 0 { -count < twice_error <= count } else { -count <= twice_error < count }
}

pub fn Report.between(before: Routes, after: Routes) -> Report {
  require before.residents == after.residents
  claim result.is_exact(before, after)

  var singers = 0, meters = 0
  for home, residents in before.residents {
    invariant singers == singers_rerouted(before, after, home)
    invariant meters == meters_added(before, after, home)

    if residents == 0 { continue }
    if pieces_to(home, before.ways, before.pieces) == pieces_to(home, after.ways, after.pieces) {
      continue
    }

    (some(was), some(now)) = (before.ways[home], after.ways[home]) else never
    singers += residents
    meters += residents * (now.meters - was.meters)
  }

  farther = if singers == 0 { 0 } else { rounded_average(meters, singers) }
  Report { singers, farther, street: after.meters_used() - before.meters_used() }
}

fn rounded_average(total: Int, count: Int) -> Int {
  require count > 0
  claim is_rounded(result, total, count)

  (total * 2 + (if total < 0 { -count } else { count })) / (count * 2)
}

fn pieces_to(goal: Size, ways: [Way?], pieces: [Piece]) -> List<Int> {
  proved require are_ways(ways, pieces), goal < ways.size
  claim result == walk_to(goal, ways, pieces)

  var at = goal, backward = List<Int>()
  while ways[at]?.last is some(step) {
    invariant walk_to(goal, ways, pieces) == walk_to(at, ways, pieces) + backward.reversed()

    backward.push(step.piece)
    at = step.from
  }

  backward.reversed()
}
