// The shortest way from the square to every corner. Each way extends another by one piece, so
// together they make a tree.
import ./pieces { Piece, are_within, is_walk, length_of, square }

// `piece` is an index into the list of pieces.
pub data Step { from: Size, piece: Size }

// Only the way to the square itself has no last step.
pub data Way { meters: Size, last: Step? }

// Whether every way starts at the square, keeps to open pieces, and is as long as it says.
pub spec fn are_ways(ways: [Way?], pieces: [Piece]) -> Bool {
  are_linked(ways, pieces) and every corner in 0..ways.size {
    if ways[corner] is some(way) and way.last is some(step) {
      ways[step.from] is some(before) and way.meters == before.meters + pieces[step.piece].meters
    }
  }
}

// This much holds during the search too, when a way may be longer than the one that it extends
// would make it.
spec fn are_linked(ways: [Way?], pieces: [Piece]) -> Bool {
  ways.get(square) == some(some(Way { meters: 0, last: none })) and every corner in 1..ways.size {
    if ways[corner] is some(way) {
      way.last is some(step)
        and step.from < ways.size
        and step.piece < pieces.size
        and pieces[step.piece].is_open
        and pieces[step.piece].joins(step.from, corner)
        and ways[step.from] is some(before)
        and way.meters >= before.meters + pieces[step.piece].meters
    }
  }
}

// Whether a piece would be no short cut to either of its ends.
pub spec fn is_no_short_cut(piece: Piece, ways: [Way?]) -> Bool {
  if piece.is_open {
    match (ways[piece.a], ways[piece.b]) {
      (some(a), some(b)) => (a.meters - b.meters).abs() <= piece.meters
      (none, none) => true
      else => false
    }
  }
}

// The shortest ways that keep to the `chosen` pieces. A corner that they don't reach has none.
// It goes over the pieces again and again until none is a short cut, as Bellman and Ford did.
pub fn shortest_ways(corner_count: Size, pieces: [Piece], chosen: [Size]) -> List<Way?> {
  require corner_count > 0, are_within(pieces, corner_count)
  require chosen.all(index => index < pieces.size)
  claim result.size == corner_count, are_ways(result, pieces)
  claim every index in chosen { is_no_short_cut(pieces[index], result) }

  var ways: List<Way?> = List.filled(corner_count, none)
  ways[square] = Way { meters: 0, last: none }
  loop {
    invariant ways.size == corner_count, are_linked(ways, pieces)
    invariant every way in ways {
      if way?.last is some(step) { chosen.has(step.piece) }
    }

    var is_settled = true
    for done, index in chosen {
      invariant if is_settled {
        every seen in chosen[..done] { is_no_short_cut(pieces[seen], ways) }
      }

      piece = pieces[index]
      if not piece.is_open { continue }
      for (from, to) in [(piece.a, piece.b), (piece.b, piece.a)] {
        before = ways[from] else continue
        meters = before.meters + piece.meters
        if ways[to] is some(known) and known.meters <= meters { continue }
        ways[to] = Way { meters, last: Step { from, piece: index } }
        is_settled = false
      }
    }

    if is_settled { return ways }
  }
}

// If no piece is a short cut, then no walk at all is shorter than the way that was found, and a
// corner that has no way can't be walked to.
pub proof fn no_walk_is_shorter(ways: [Way?], pieces: [Piece], walk: [Int], goal: Int) {
  require are_ways(ways, pieces), are_within(pieces, ways.size)
  require every piece in pieces { is_no_short_cut(piece, ways) }
  require is_walk(walk, pieces, goal)
  claim 0 <= goal < ways.size
  claim ways[goal] is some(way) and way.meters <= length_of(walk, pieces)

  if walk.last() is some(last) {
    no_walk_is_shorter(ways, pieces, walk[..walk.size - 1], pieces[last].other_end(goal))
  }
}

// The pieces that a corner's way follows, from the square.
pub spec fn walk_to(goal: Int, ways: [Way?], pieces: [Piece]) -> [Int] {
  require are_ways(ways, pieces), 0 <= goal < ways.size
  decreases ways[goal]?.meters else 0
  claim if ways[goal] is some(way) {
    is_walk(result, pieces, goal) and length_of(result, pieces) == way.meters
  }

  step = ways[goal]?.last else return []
  walk_to(step.from, ways, pieces) + [step.piece]
}
