// The branching route that takes everyone home. Other modules can propose changes to it, but can't
// write its fields, so the rules here hold whatever they propose.
import ./headcount { count_arrivals, is_everyone_counted }
import ./reach { has_way_if_reachable, is_reachable }
import ./streets { Street, are_within, is_walk, length_of }
import ./ways { Way, are_ways, is_no_short_cut, no_walk_is_shorter, shortest_ways, walk_to }

// How much extra walking people accept, as a percentage of their shortest way home.
pub type Stretch = Int where 0 <= it <= 100

// The lists other than `streets` have an item for each corner. `ways` is what's walked. The two
// `unmerged` fields are the head count and the street used if everyone took their `shortest` way.
pub type Routes {
  pub readonly streets: List<Street>,
  pub readonly residents: List<Size>,
  pub readonly stretch: Stretch,
  pub readonly shortest: List<Way?>,
  pub readonly ways: List<Way?>,
  pub readonly arriving: List<Size>,
  pub readonly unmerged_arriving: List<Size>,
  pub readonly unmerged_meters: Int,
}
  claim @shortest.size == @residents.size, @ways.size == @residents.size
  claim are_within(@streets, @residents.size)
  // The shortest ways really are the shortest.
  claim are_ways(@shortest, @streets)
  claim every street in @streets { is_no_short_cut(street, @shortest) }
  // Everyone gets home by open streets, within the stretch.
  claim are_ways(@ways, @streets)
  claim every home, singers in @residents {
    singers == 0 or is_within_stretch(@ways[home], @shortest[home], @stretch)
  }
  // At every corner, the singers arriving equal those continuing plus those who live there.
  claim is_everyone_counted(@arriving, @ways, @residents)
  // Company never costs street.
  claim is_everyone_counted(@unmerged_arriving, @shortest, @residents)
  claim @unmerged_meters == trodden_meters(@shortest, @unmerged_arriving, @streets)
  claim trodden_meters(@ways, @arriving, @streets) <= @unmerged_meters
  // Nobody is taken off their shortest way for nothing.
  claim @ways == @shortest or trodden_meters(@ways, @arriving, @streets) < @unmerged_meters

spec fn is_within_stretch(way: Way?, shortest: Way?, stretch: Int) -> Bool {
  way is some(walked)
    and shortest is some(least)
    and walked.meters * 100 <= least.meters * (100 + stretch)
}

// The length of all the streets that anyone walks, each counted once.
spec fn trodden_meters(ways: [Way?], arriving: [Size], streets: [Street]) -> Int {
  range_list(0, ways.size).sum(corner => {
    if arriving[corner] > 0 and ways[corner]?.last is some(step) {
      streets[step.street].meters
    } else {
      0
    }
  })
}

// Whether somebody lives at a corner that no walk leads to.
pub spec fn is_someone_cut_off(streets: [Street], residents: [Size]) -> Bool {
  any home, singers in residents { singers > 0 and not is_reachable(home, streets) }
}

// Sends everyone by their shortest way. It's none if somebody has no way home.
pub fn Routes.new(streets: [Street], residents: [Size], stretch: Stretch) -> Routes? {
  require residents.size > 0, are_within(streets, residents.size)
  claim if result is some(routes) {
    routes.streets == streets
      and routes.residents == residents
      and routes.stretch == stretch
      and routes.ways == routes.shortest
      and routes.unmerged_meters == trodden_meters(routes.ways, routes.arriving, streets)
  }

  claim if result is none { is_someone_cut_off(streets, residents) }

  shortest = shortest_ways(residents.size, streets, List.filled_by(streets.size, index => index))
  for home, singers in residents {
    if singers > 0 and shortest[home] is none {
      proof has_way_if_reachable(shortest, streets, home)
      return none
    }
  }

  arriving = count_arrivals(shortest, residents, streets)
  unmerged_meters = measure(shortest, arriving, streets)
  Routes {
    streets,
    residents,
    stretch,
    shortest,
    ways: shortest,
    arriving,
    unmerged_arriving: arriving,
    unmerged_meters,
  }
}

// The street by which singers come to a corner, if any do.
pub fn Routes.street_into(self, corner: Size) -> Size? {
  if @arriving[corner] > 0 { @ways[corner]?.last?.street } else { none }
}

// What `meters_used` returns, for claims to name.
pub spec fn Routes.street_used(self) -> Int { trodden_meters(@ways, @arriving, @streets) }

pub fn Routes.meters_used(self) -> Int {
  claim result == trodden_meters(@ways, @arriving, @streets)

  measure(@ways, @arriving, @streets)
}

fn measure(ways: [Way?], arriving: [Size], streets: [Street]) -> Int {
  proved require are_ways(ways, streets), arriving.size == ways.size
  claim result == trodden_meters(ways, arriving, streets)

  var total = 0
  for corner, way in ways {
    if arriving[corner] > 0 and way?.last is some(step) { total += streets[step.street].meters }
  }

  total
}

// Routes that are within one stretch are within any greater one.
pub fn Routes.allow(edit self, stretch: Stretch) {
  require stretch >= @stretch
  claim identical(self, Routes { ..old self, stretch })

  @stretch = stretch
}

// Moves the procession on to the `proposed` streets, if that's fair to everyone and uses less
// street.
pub fn Routes.try_merge(edit self, proposed: [Size]) -> Bool {
  require proposed.all(index => index < @streets.size)
  spec before = old trodden_meters(@ways, @arriving, @streets)
  claim if result {
    trodden_meters(@ways, @arriving, @streets) < before
  } else {
    identical(self, old self)
  }

  claim identical(self, Routes { ..old self, ways: @ways, arriving: @arriving })

  ways = shortest_ways(@residents.size, @streets, proposed)
  for home, singers in @residents {
    if singers == 0 { continue }
    (some(way), some(least)) = (ways[home], @shortest[home]) else return false
    if way.meters * 100 > least.meters * (100 + @stretch) { return false }
  }

  arriving = count_arrivals(ways, @residents, @streets)
  if measure(ways, arriving, @streets) >= @meters_used() { return false }
  (@ways, @arriving) = (ways, arriving)
  true
}

// The rule as a singer would put it: "My route is a real walk to my corner, and you can't show me
// another that it exceeds by more than the stretch."
pub proof fn nobody_walks_too_far(routes: Routes, home: Size, other_walk: [Int]) {
  require home < routes.residents.size and routes.residents[home] > 0
  require is_walk(other_walk, routes.streets, home)

  spec walk = walk_to(home, routes.ways, routes.streets)
  claim is_walk(walk, routes.streets, home)
  claim length_of(walk, routes.streets) * 100
    <= length_of(other_walk, routes.streets) * (100 + routes.stretch)

  no_walk_is_shorter(routes.shortest, routes.streets, other_walk, home)
}
