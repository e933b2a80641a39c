import random
import ./land { distance_to_line }

pub fn built_town(seed: Int) -> (Town, List<House>) {
  var rng = random.new(seed)
  town = Town(edit rng)
  var plots = Plots(town)
  houses = build_houses(town, edit plots, edit rng)
  (town, houses)
}

// A door is `path` meters to the side of a street, and `along` meters from that street's first end.
pub data Address { street: Size, along: Int, path: Int }

// Finds the street that a house faces, just by looking at where they both are.
pub fn address_of(house: House, town: Town) -> Address {
  var found = List<Address>()
  for index, street in town.streets {
    (from, to) = town.ends_of(street)
    heading = (to - from).normalize_or_zero()
    (along, path) = ((house.door() - from).dot(heading), (from - house.door()).dot(house.facing))
    if heading.dot(house.facing).abs() < 0.001 and 0 < along < (to - from).length() and path > 0 {
      found.push(Address { street: index, along: rounded(along), path: rounded(path) })
    }
  }

  found.min_by(address => address.path) else panic("the house faces no street")
}

fn rounded(meters: F32) -> Int { meters.round().to_int_clamped() }

test "no house stands in a street, or on another" {
  (town, houses) = built_town(each(0..3))
  expect houses.size > 1000
  for k, house in houses {
    expect houses[..k].all(other => (other.at - house.at).length() > 4.5)
    for street in town.streets {
      (from, to) = town.ends_of(street)
      expect corners_of(house.plot()).all(at => distance_to_line(at, from, to) > 2)
    }
  }
}

test "every door faces its street, just where its house says that it does" {
  (town, houses) = built_town(each(0..3))
  for house in houses {
    expect address_of(house, town)
      == Address { street: house.street, along: house.along, path: house.path_meters }
  }
}
