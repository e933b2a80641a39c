import random

pub fn town_from(seed: Int) -> Town {
  var rng = random.new(seed)
  Town(edit rng)
}

pub fn cross_each_other(one: (Vec2, Vec2), other: (Vec2, Vec2)) -> Bool {
  separates(one, other) and separates(other, one)
}

fn separates(line: (Vec2, Vec2), points: (Vec2, Vec2)) -> Bool {
  along = line.1 - line.0
  along.cross(points.0 - line.0) * along.cross(points.1 - line.0) < 0
}

test "any one bridge is enough to reach every corner" {
  town = town_from(each(0..20))
  for bridge in town.gates.filter(gate => gate.kind == :bridge) {
    chosen = List
      .filled_by(town.streets.size, index => Size(index))
      .filter(index => index == bridge.street or town.gates.all(gate => gate.street != index))
    expect shortest_ways(town.corners.size, town.streets, chosen).all(way => way is not none)
  }
}

test "only bridges cross the river, and no street crosses another" {
  town = town_from(each(0..5))
  for index, street in town.streets {
    (from, to) = town.ends_of(street)
    is_bridge = town.gates.any(gate => gate.street == index and gate.kind == :bridge)
    expect is_bridge == (town.land.south_of_river(from) * town.land.south_of_river(to) < 0)
    expect not town.streets.any(other => cross_each_other((from, to), town.ends_of(other)))
  }
}

test "a street is as long as the line between its corners, to the nearest meter" {
  town = town_from(each(0..5))
  for street in town.streets {
    (from, to) = town.ends_of(street)
    expect (F32(street.meters) - (to - from).length()).abs() <= 0.5
  }
}

test "every bar is out of reach of the crowd in the other streets" {
  town = town_from(each(0..20))
  for gate in town.gates {
    for (hinge, tip) in town.bars_across(town.streets[gate.street], gate.kind) {
      for index, street in town.streets {
        if index == gate.street { continue }
        (from, to) = town.ends_of(street)
        expect [hinge, tip].all(end => distance_to_line(end, from, to) >= crowd_reach)
      }
    }
  }
}

test "a town has five open bridges and twelve shut alleys" {
  town = town_from(each(0..20))
  expect town.gates.count(gate => gate.kind == :bridge and town.streets[gate.street].is_open) == 5
  expect town.gates.count(gate => gate.kind == :alley and not town.streets[gate.street].is_open)
    == 12
}
