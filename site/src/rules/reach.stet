// Which corners can be walked to from the square at all.
import ./streets { Street, are_within, is_walk }
import ./ways { Way, are_ways, is_no_short_cut, no_walk_is_shorter, shortest_ways, walk_to }

// A List has a greatest size, and this has none.
spec data Walk { streets: [Int] }

pub spec fn is_reachable(corner: Int, streets: [Street]) -> Bool {
  any walk: Walk { is_walk(walk.streets, streets, corner) }
}

// How many houses have no way from the square. `doorsteps` has each house's corner.
pub fn count_cut_off(doorsteps: [Size], corner_count: Size, streets: [Street]) -> Size {
  require corner_count > 0, are_within(streets, corner_count)
  require doorsteps.all(doorstep => doorstep < corner_count)
  claim result == doorsteps.count(doorstep => not is_reachable(doorstep, streets))

  ways = shortest_ways(corner_count, streets, List.filled_by(streets.size, index => index))
  prove every corner in 0..corner_count {
    is_reachable(corner, streets) == (ways[corner] is not none)
  } by {
    has_way_if_reachable(ways, streets, corner)
  }

  doorsteps.count(doorstep => ways[doorstep] is none)
}

// The shortest ways lead to just the corners that can be reached.
pub proof fn has_way_if_reachable(ways: [Way?], streets: [Street], corner: Int) {
  require are_ways(ways, streets), are_within(streets, ways.size), 0 <= corner < ways.size
  require every street in streets { is_no_short_cut(street, ways) }
  claim is_reachable(corner, streets) == (ways[corner] is not none)

  if ways[corner] is none {
    prove every walk: Walk {
      if is_walk(walk.streets, streets, corner) { false }
    } by {
      no_walk_is_shorter(ways, streets, walk.streets, corner)
    }
  } else {
    spec walk = Walk { streets: walk_to(corner, ways, streets) }
    prove is_walk(walk.streets, streets, corner)
  }
}

// Whether these are the same streets, with none closed that was open.
pub spec fn are_no_less_open(after: [Street], before: [Street]) -> Bool {
  after.size == before.size and every index, street in before {
    after[index] == street or after[index] == Street { ..street, is_open: true }
  }
}

pub proof fn opening_cuts_nothing_off(before: [Street], after: [Street], corner: Int) {
  require are_no_less_open(after, before), is_reachable(corner, before)
  claim is_reachable(corner, after)

  prove every walk: Walk {
    if is_walk(walk.streets, before, corner) { is_walk(walk.streets, after, corner) }
  } by {
    opening_keeps_a_walk(before, after, walk.streets, corner)
  }
}

proof fn opening_keeps_a_walk(before: [Street], after: [Street], walk: [Int], goal: Int) {
  require are_no_less_open(after, before), is_walk(walk, before, goal)
  claim is_walk(walk, after, goal)

  if walk.last() is some(last) {
    opening_keeps_a_walk(before, after, walk[..walk.size - 1], before[last].other_end(goal))
  }
}
