// Which corners can be walked to from the square at all.
import ./pieces { Piece, are_within, is_walk }
import ./ways { Way, are_ways, is_no_short_cut, no_walk_is_shorter, shortest_ways, walk_to }

// A List has a greatest size, and this has none.
spec data Walk { pieces: [Int] }

pub spec fn is_reachable(corner: Int, pieces: [Piece]) -> Bool {
  any walk: Walk { is_walk(walk.pieces, pieces, corner) }
}

// How many houses have no way from the square. `doorsteps` has each house's corner.
pub fn count_cut_off(doorsteps: [Size], corner_count: Size, pieces: [Piece]) -> Size {
  require corner_count > 0, are_within(pieces, corner_count)
  require doorsteps.all(doorstep => doorstep < corner_count)
  claim result == doorsteps.count(doorstep => not is_reachable(doorstep, pieces))

  ways = shortest_ways(corner_count, pieces, List.filled_by(pieces.size, index => index))
  prove every corner in 0..corner_count {
    is_reachable(corner, pieces) == (ways[corner] is not none)
  } by {
    has_way_if_reachable(ways, pieces, corner)
  }

  doorsteps.count(doorstep => ways[doorstep] is none)
}

// The shortest ways lead to just the corners that can be reached.
pub proof fn has_way_if_reachable(ways: [Way?], pieces: [Piece], corner: Int) {
  require are_ways(ways, pieces), are_within(pieces, ways.size), 0 <= corner < ways.size
  require every piece in pieces { is_no_short_cut(piece, ways) }
  claim is_reachable(corner, pieces) == (ways[corner] is not none)

  if ways[corner] is none {
    prove every walk: Walk {
      if is_walk(walk.pieces, pieces, corner) { false }
    } by {
      no_walk_is_shorter(ways, pieces, walk.pieces, corner)
    }
  } else {
    spec walk = Walk { pieces: walk_to(corner, ways, pieces) }
    prove is_walk(walk.pieces, pieces, corner)
  }
}

// Whether these are the same pieces, with none closed that was open.
pub spec fn are_no_less_open(after: [Piece], before: [Piece]) -> Bool {
  after.size == before.size and every index, piece in before {
    after[index] == piece or after[index] == Piece { ..piece, is_open: true }
  }
}

pub proof fn opening_cuts_nothing_off(before: [Piece], after: [Piece], corner: Int) {
  require are_no_less_open(after, before), is_reachable(corner, before)
  claim is_reachable(corner, after)

  prove every walk: Walk {
    if is_walk(walk.pieces, before, corner) { is_walk(walk.pieces, after, corner) }
  } by {
    opening_keeps_a_walk(before, after, walk.pieces, corner)
  }
}

proof fn opening_keeps_a_walk(before: [Piece], after: [Piece], walk: [Int], goal: Int) {
  require are_no_less_open(after, before), is_walk(walk, before, goal)
  claim is_walk(walk, after, goal)

  if walk.last() is some(last) {
    opening_keeps_a_walk(before, after, walk[..walk.size - 1], before[last].other_end(goal))
  }
}
