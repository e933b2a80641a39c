import ../town/sample_evenings { Changes, evening_after }

test "along every street, its singers are shared out among the legs that leave it" {
  evening = Evening(each(0..3), each(0, 60))
  legs = Legs.of(evening)
  var leaving = List.filled(legs.all.size, F32(0))
  for leg in legs.all {
    if leg.start > 0 { leaving[leg.parent] += leg.singers }
  }

  for index, leg in legs.all {
    expect leaving[index] == leg.singers or legs.to_door.has(u32(index))
  }
}

test "a house's last leg ends at its door, as far along as the routes say" {
  evening = Evening(1, 25)
  legs = Legs.of(evening)
  for index, house in evening.houses {
    expect (legs.to_door[index] is none) == (evening.households[index] == 0)
    leg = legs.all[legs.to_door[index] else continue]
    expect leg.curve.to == house.door() and leg.width == 0
    expect leg.start == F32(evening.routes.ways[evening.network.doorsteps[index]]?.meters else 0)
  }
}

test "a house's legs are the streets of its route, each with that street's length and singers" (
  seed: u32,
  changes: Changes,
) {
  set_time_limit(8m)
  evening = evening_after(seed, changes)
  (legs, routes) = (Legs.of(evening), evening.routes)
  for index, house in evening.houses {
    if evening.households[index] == 0 { continue }
    var leg = legs.all[legs.to_door[index] else panic("a household has no leg")]
    expect leg.end() == F32(evening.journey_to(index).meters)
    expect leg.singers == F32(evening.households[index])

    // A leg takes in every piece of a street, up to one that starts at one of the town's corners.
    var corner = evening.network.doorsteps[index]
    leg = legs.all[leg.parent]
    while routes.ways[corner] is some(way) and way.last is some(step) {
      expect leg.start < F32(way.meters) <= leg.end()
      if evening.town.corners.get(corner) is some(at) {
        expect leg.curve.to == at and leg.end() == F32(way.meters)
      }

      if step.from < evening.town.corners.size {
        expect leg.start == F32(way.meters - routes.pieces[step.piece].meters)
        expect leg.singers == F32(routes.arriving[corner])
        leg = legs.all[leg.parent]
      }

      corner = step.from
    }
  }

  // The legs go nowhere else, which would leave footprints where nobody went.
  paths = legs.to_door.filter_map(index => legs.all[try index].meters)
  expect legs.all.sum(leg => leg.meters) == F32(routes.meters_used()) + paths.sum()
}

test "people turn off in front of their door, from the side of the crowd that it's on" {
  evening = Evening(each(0..3), 25)
  legs = Legs.of(evening)
  for index, house in evening.houses {
    path = legs.all[legs.to_door[index] else continue]
    street = legs.all[path.parent]
    expect (path.curve.from - house.door()).cross(house.facing).abs() < 6

    // Those who go on farther are all on the side that's away from the door.
    across = (street.curve.to - street.curve.from).perpendicular()
    for other in legs.all.filter(leg => leg.parent == path.parent and leg.start > path.start) {
      expect (other.first_rank - path.first_rank) * across.dot(house.facing) > 0
    }
  }
}

test "a lane runs on from one leg to the next without a jump" {
  legs = Legs.of(Evening(1, 25)).all
  for leg in legs.filter(leg => leg.start > 0) {
    (parent, rank) = (legs[leg.parent], leg.first_rank + 0.5)
    before = parent.point(parent.share_at(leg.start), parent.lane_of(rank))
    expect (leg.point(0, leg.lane_of(rank)) - before).length() < 0.01
  }
}
