// How many singers come to each corner, when each of them follows the way to their own.
import ./pieces { Piece, square }
import ./ways { Way, are_ways }

pub spec fn comes_from(way: Way?, corner: Int) -> Bool { way?.last?.from == corner }

// The singers who leave a corner are those who arrive at the next ones.
pub spec fn continuing(corner: Int, ways: [Way?], arriving: [Size]) -> Int {
  range_list(0, ways.size)
    .sum(next => if comes_from(ways[next], corner) { arriving[next] } else { 0 })
}

// Whether nobody appears or goes missing anywhere between the square and their door.
pub spec fn is_everyone_counted(arriving: [Size], ways: [Way?], residents: [Size]) -> Bool {
  arriving.size == ways.size
    and arriving[square] == residents.sum()
    and every corner in 0..ways.size {
      arriving[corner] == continuing(corner, ways, arriving) + residents[corner]
    }
}

// Traces each corner's residents back to the square, and counts them at every corner on the way.
pub fn count_arrivals(ways: [Way?], residents: [Size], pieces: [Piece]) -> List<Size> {
  proved require are_ways(ways, pieces), residents.size == ways.size
  proved require every home, singers in residents { singers == 0 or ways[home] is not none }
  claim is_everyone_counted(result, ways, residents)

  var arriving: List<Size> = List.filled(ways.size, 0)
  for home, singers in residents {
    if singers == 0 { continue }
    var at: Size = home
    loop {
      invariant arriving.size == ways.size, arriving[square] == residents[..home].sum()

      // The books balance everywhere but at the corner that the trace has reached.
      invariant every corner in 0..ways.size {
        arriving[corner] + (if corner == at { singers } else { 0 })
          == continuing(corner, ways, arriving)
            + (if corner <= home { residents[corner] } else { 0 })
      }

      spec before = arriving
      arriving[at] += singers
      proof one_count_changes(ways, before, arriving, at)
      step = ways[at]?.last else break
      at = step.from
    }
  }

  arriving
}

// A change to one corner's count is felt only by the corner before it.
proof fn one_count_changes(ways: [Way?], before: [Size], after: [Size], at: Int) {
  require before.size == ways.size, after.size == ways.size, 0 <= at < ways.size
  require every other in 0..ways.size { other == at or after[other] == before[other] }
  claim every corner in 0..ways.size {
    continuing(corner, ways, after) - continuing(corner, ways, before)
      == (if comes_from(ways[at], corner) { after[at] - before[at] } else { 0 })
  }
}
