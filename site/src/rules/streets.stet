// The town as the rules see it: numbered corners, and streets between them in whole meters.

// Every walk starts at this corner.
pub const square = 0

pub type Meters = Int where 1 <= it <= 100_000

// A street can be walked either way. A shut alley and a blocked bridge aren't open.
pub data Street { a: Size, b: Size, meters: Meters, is_open: Bool = true }

pub fn Street.joins(self, one: Int, other: Int) -> Bool {
  (@a == one and @b == other) or (@a == other and @b == one)
}

pub fn Street.other_end(self, corner: Int) -> Size {
  claim if corner == @a or corner == @b { @joins(corner, result) }

  if corner == @a { @b } else { @a }
}

pub fn are_within(streets: [Street], corner_count: Int) -> Bool {
  streets.all(street => street.a < corner_count and street.b < corner_count)
}

// Whether following these streets, in order, leads from the square to `goal` along open streets.
pub spec fn is_walk(walk: [Int], streets: [Street], goal: Int) -> Bool {
  last = walk.last() else return goal == square
  street = streets.get(last) else return false
  street.is_open
    and (street.a == goal or street.b == goal)
    and is_walk(walk[..walk.size - 1], streets, street.other_end(goal))
}

pub spec fn length_of(walk: [Int], streets: [Street]) -> Int {
  walk.sum(index => streets.get(index)?.meters else 0)
}
