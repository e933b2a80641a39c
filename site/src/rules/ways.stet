// The shortest way from the square to every corner. Each way extends another by one street, so
// together they make a tree.
import ./streets { Street, are_within, is_walk, length_of, square }

// `street` is an index into the town's streets.
pub data Step { from: Size, street: Size }

// Only the way to the square itself has no last step.
pub data Way { meters: Size, last: Step? }

// Whether every way starts at the square, keeps to open streets, and is as long as it says.
pub spec fn are_ways(ways: [Way?], streets: [Street]) -> Bool {
  are_linked(ways, streets) and every corner in 0..ways.size {
    if ways[corner] is some(way) and way.last is some(step) {
      ways[step.from] is some(before) and way.meters == before.meters + streets[step.street].meters
    }
  }
}

// This much holds during the search too, when a way may be longer than the one that it extends
// would make it.
spec fn are_linked(ways: [Way?], streets: [Street]) -> Bool {
  ways.get(square) == some(some(Way { meters: 0, last: none })) and every corner in 1..ways.size {
    if ways[corner] is some(way) {
      way.last is some(step)
        and step.from < ways.size
        and step.street < streets.size
        and streets[step.street].is_open
        and streets[step.street].joins(step.from, corner)
        and ways[step.from] is some(before)
        and way.meters >= before.meters + streets[step.street].meters
    }
  }
}

// Whether a street would be no short cut to either of its ends.
pub spec fn is_no_short_cut(street: Street, ways: [Way?]) -> Bool {
  if street.is_open {
    match (ways[street.a], ways[street.b]) {
      (some(a), some(b)) => (a.meters - b.meters).abs() <= street.meters
      (none, none) => true
      else => false
    }
  }
}

// The shortest ways that keep to the `chosen` streets. A corner that they don't reach has none.
// It goes over the streets again and again until none is a short cut, as Bellman and Ford did.
pub fn shortest_ways(corner_count: Size, streets: [Street], chosen: [Size]) -> List<Way?> {
  require corner_count > 0, are_within(streets, corner_count)
  require chosen.all(index => index < streets.size)
  claim result.size == corner_count, are_ways(result, streets)
  claim every index in chosen { is_no_short_cut(streets[index], result) }

  var ways: List<Way?> = List.filled(corner_count, none)
  ways[square] = Way { meters: 0, last: none }
  loop {
    invariant ways.size == corner_count, are_linked(ways, streets)
    invariant every way in ways {
      if way?.last is some(step) { chosen.has(step.street) }
    }

    var is_settled = true
    for done, index in chosen {
      invariant if is_settled {
        every seen in chosen[..done] { is_no_short_cut(streets[seen], ways) }
      }

      street = streets[index]
      if not street.is_open { continue }
      for (from, to) in [(street.a, street.b), (street.b, street.a)] {
        before = ways[from] else continue
        meters = before.meters + street.meters
        if ways[to] is some(known) and known.meters <= meters { continue }
        ways[to] = Way { meters, last: Step { from, street: index } }
        is_settled = false
      }
    }

    if is_settled { return ways }
  }
}

// If no street is a short cut, then no walk at all is shorter than the way that was found, and a
// corner that has no way can't be walked to.
pub proof fn no_walk_is_shorter(ways: [Way?], streets: [Street], walk: [Int], goal: Int) {
  require are_ways(ways, streets), are_within(streets, ways.size)
  require every street in streets { is_no_short_cut(street, ways) }
  require is_walk(walk, streets, goal)
  claim 0 <= goal < ways.size
  claim ways[goal] is some(way) and way.meters <= length_of(walk, streets)

  if walk.last() is some(last) {
    no_walk_is_shorter(ways, streets, walk[..walk.size - 1], streets[last].other_end(goal))
  }
}

// The streets that a corner's way follows, from the square.
pub spec fn walk_to(goal: Int, ways: [Way?], streets: [Street]) -> [Int] {
  require are_ways(ways, streets), 0 <= goal < ways.size
  decreases ways[goal]?.meters else 0
  claim if ways[goal] is some(way) {
    is_walk(result, streets, goal) and length_of(result, streets) == way.meters
  }

  step = ways[goal]?.last else return []
  walk_to(step.from, ways, streets) + [step.street]
}
