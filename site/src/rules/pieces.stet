// The town as the rules see it: numbered corners, and pieces of street between them in whole
// meters. town/network.stet cuts the town's streets into these.

// Every walk starts at this corner.
pub const square = 0

pub type Meters = Int where 1 <= it <= 100_000

// A piece can be walked either way. It isn't open if a closed gate or a drift lies on it.
pub data Piece { a: Size, b: Size, meters: Meters, is_open: Bool = true }

pub fn Piece.joins(self, one: Int, other: Int) -> Bool {
  (@a == one and @b == other) or (@a == other and @b == one)
}

pub fn Piece.other_end(self, corner: Int) -> Size {
  claim if corner == @a or corner == @b { @joins(corner, result) }

  if corner == @a { @b } else { @a }
}

pub fn are_within(pieces: [Piece], corner_count: Int) -> Bool {
  pieces.all(piece => piece.a < corner_count and piece.b < corner_count)
}

// Whether following these pieces, in order, leads from the square to `goal` along open pieces.
pub spec fn is_walk(walk: [Int], pieces: [Piece], goal: Int) -> Bool {
  last = walk.last() else return goal == square
  piece = pieces.get(last) else return false
  piece.is_open
    and (piece.a == goal or piece.b == goal)
    and is_walk(walk[..walk.size - 1], pieces, piece.other_end(goal))
}

pub spec fn length_of(walk: [Int], pieces: [Piece]) -> Int {
  walk.sum(index => pieces.get(index)?.meters else 0)
}
