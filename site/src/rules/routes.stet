// The branching route that takes everyone home. Other modules can propose changes to it, but can't
// write its fields, so the rules here hold whatever they propose.
import ./headcount { count_arrivals, is_everyone_counted }
import ./pieces { Piece, are_within, is_walk, length_of }
import ./reach { has_way_if_reachable, is_reachable }
import ./ways { Way, are_ways, is_no_short_cut, no_walk_is_shorter, shortest_ways, walk_to }

// How much extra walking people accept, as a percentage of their shortest way home.
pub type Stretch = Int where 0 <= it <= 100

// The lists other than `pieces` have an item for each corner. `ways` is what's walked. The two
// `unmerged` fields are the head count and the street used if everyone took their `shortest` way.
pub type Routes {
  pub readonly pieces: List<Piece>,
  pub readonly residents: List<Size>,
  pub readonly stretch: Stretch,
  pub readonly shortest: List<Way?>,
  pub readonly ways: List<Way?>,
  pub readonly arriving: List<Size>,
  pub readonly unmerged_arriving: List<Size>,
  pub readonly unmerged_meters: Int,
}
  claim @shortest.size == @residents.size, @ways.size == @residents.size
  claim are_within(@pieces, @residents.size)
  // The shortest ways really are the shortest.
  claim are_ways(@shortest, @pieces)
  claim every piece in @pieces { is_no_short_cut(piece, @shortest) }
  // Everyone gets home by open pieces, within the stretch.
  claim are_ways(@ways, @pieces)
  claim every home, singers in @residents {
    singers == 0 or is_within_stretch(@ways[home], @shortest[home], @stretch)
  }
  // At every corner, the singers arriving equal those continuing plus those who live there.
  claim is_everyone_counted(@arriving, @ways, @residents)
  // Company never costs street.
  claim is_everyone_counted(@unmerged_arriving, @shortest, @residents)
  claim @unmerged_meters == trodden_meters(@shortest, @unmerged_arriving, @pieces)
  claim trodden_meters(@ways, @arriving, @pieces) <= @unmerged_meters
  // Nobody is taken off their shortest way for nothing.
  claim @ways == @shortest or trodden_meters(@ways, @arriving, @pieces) < @unmerged_meters

spec fn is_within_stretch(way: Way?, shortest: Way?, stretch: Int) -> Bool {
  way is some(walked)
    and shortest is some(least)
    and walked.meters * 100 <= least.meters * (100 + stretch)
}

// The length of all the pieces that anyone walks, each counted once.
spec fn trodden_meters(ways: [Way?], arriving: [Size], pieces: [Piece]) -> Int {
  range_list(0, ways.size).sum(corner => {
    if arriving[corner] > 0 and ways[corner]?.last is some(step) {
      pieces[step.piece].meters
    } else {
      0
    }
  })
}

// Whether somebody lives at a corner that no walk leads to.
pub spec fn is_someone_cut_off(pieces: [Piece], residents: [Size]) -> Bool {
  any home, singers in residents { singers > 0 and not is_reachable(home, pieces) }
}

// Sends everyone by their shortest way. It's none if somebody has no way home.
pub fn Routes.new(pieces: [Piece], residents: [Size], stretch: Stretch) -> Routes? {
  require residents.size > 0, are_within(pieces, residents.size)
  claim if result is some(routes) {
    routes.pieces == pieces
      and routes.residents == residents
      and routes.stretch == stretch
      and routes.ways == routes.shortest
      and routes.unmerged_meters == trodden_meters(routes.ways, routes.arriving, pieces)
  }

  claim if result is none { is_someone_cut_off(pieces, residents) }

  shortest = shortest_ways(residents.size, pieces, List.filled_by(pieces.size, index => index))
  for home, singers in residents {
    if singers > 0 and shortest[home] is none {
      proof has_way_if_reachable(shortest, pieces, home)
      return none
    }
  }

  arriving = count_arrivals(shortest, residents, pieces)
  unmerged_meters = measure(shortest, arriving, pieces)
  Routes {
    pieces,
    residents,
    stretch,
    shortest,
    ways: shortest,
    arriving,
    unmerged_arriving: arriving,
    unmerged_meters,
  }
}

// The piece by which singers come to a corner, if any do.
pub fn Routes.piece_into(self, corner: Size) -> Size? {
  if @arriving[corner] > 0 { @ways[corner]?.last?.piece } else { none }
}

// What `meters_used` returns, for claims to name.
pub spec fn Routes.street_used(self) -> Int { trodden_meters(@ways, @arriving, @pieces) }

pub fn Routes.meters_used(self) -> Int {
  claim result == trodden_meters(@ways, @arriving, @pieces)

  measure(@ways, @arriving, @pieces)
}

fn measure(ways: [Way?], arriving: [Size], pieces: [Piece]) -> Int {
  proved require are_ways(ways, pieces), arriving.size == ways.size
  claim result == trodden_meters(ways, arriving, pieces)

  var total = 0
  for corner, way in ways {
    if arriving[corner] > 0 and way?.last is some(step) { total += pieces[step.piece].meters }
  }

  total
}

// Routes that are within one stretch are within any greater one.
pub fn Routes.allow(edit self, stretch: Stretch) {
  require stretch >= @stretch
  claim identical(self, Routes { ..old self, stretch })

  @stretch = stretch
}

// Moves the procession on to the `proposed` pieces, if that's fair to everyone and uses less
// street.
pub fn Routes.try_merge(edit self, proposed: [Size]) -> Bool {
  require proposed.all(index => index < @pieces.size)
  spec before = old trodden_meters(@ways, @arriving, @pieces)
  claim if result {
    trodden_meters(@ways, @arriving, @pieces) < before
  } else {
    identical(self, old self)
  }

  claim identical(self, Routes { ..old self, ways: @ways, arriving: @arriving })

  ways = shortest_ways(@residents.size, @pieces, proposed)
  for home, singers in @residents {
    if singers == 0 { continue }
    (some(way), some(least)) = (ways[home], @shortest[home]) else return false
    if way.meters * 100 > least.meters * (100 + @stretch) { return false }
  }

  arriving = count_arrivals(ways, @residents, @pieces)
  if measure(ways, arriving, @pieces) >= @meters_used() { return false }
  (@ways, @arriving) = (ways, arriving)
  true
}

// The rule as a singer would put it: "My route is a real walk to my corner, and you can't show me
// another that it exceeds by more than the stretch."
pub proof fn nobody_walks_too_far(routes: Routes, home: Size, other_walk: [Int]) {
  require home < routes.residents.size and routes.residents[home] > 0
  require is_walk(other_walk, routes.pieces, home)

  spec walk = walk_to(home, routes.ways, routes.pieces)
  claim is_walk(walk, routes.pieces, home)
  claim length_of(walk, routes.pieces) * 100
    <= length_of(other_walk, routes.pieces) * (100 + routes.stretch)

  no_walk_is_shorter(routes.shortest, routes.pieces, other_walk, home)
}
