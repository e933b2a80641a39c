// Which corners can be walked to from the square at all.
import ./streets { Street, are_within, is_walk }
import ./ways { no_walk_is_shorter, shortest_ways, walk_to }

pub spec fn is_reachable(corner: Int, streets: [Street]) -> Bool {
  any walk: List<Int> { is_walk(walk, streets, corner) }
}

// How many houses have no way from the square. `doorsteps` has each house's corner.
pub fn count_cut_off(doorsteps: [Size], corner_count: Size, streets: [Street]) -> Size {
  require corner_count > 0, are_within(streets, corner_count)
  require doorsteps.all(doorstep => doorstep < corner_count)
  claim result == doorsteps.count(doorstep => not is_reachable(doorstep, streets))

  ways = shortest_ways(corner_count, streets, List.filled_by(streets.size, index => index))
  doorsteps.count(doorstep => ways[doorstep] is none)
}
