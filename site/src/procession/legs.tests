import ../town/evening { Changes, evening_after }

test "at the end of every street, its singers are shared out among the legs that leave it" {
  evening = Evening(each(0..3), each(0, 60))
  legs = Legs.of(evening)
  var leaving = List.filled(legs.all.size, F32(0))
  for leg in legs.all {
    if leg.start > 0 { leaving[leg.parent] += leg.singers }
  }

  for index, leg in legs.all {
    expect leaving[index] == leg.singers or legs.to_door.has(u32(index))
  }
}

test "a house's last leg ends at its door, as far along as the routes say" {
  evening = Evening(1, 25)
  legs = Legs.of(evening)
  for index, house in evening.houses {
    expect (legs.to_door[index] is none) == (evening.households[index] == 0)
    leg = legs.all[legs.to_door[index] else continue]
    expect leg.curve.to == house.door() and leg.width == 0
    expect leg.start == F32(evening.routes.ways[house.corner]?.meters else 0)
  }
}

test "a house's legs are the streets of its route, each with that street's length and singers" (
  seed: u32,
  changes: Changes,
) {
  set_time_limit(8m)
  evening = evening_after(seed, changes)
  (legs, routes) = (Legs.of(evening), evening.routes)
  for index, house in evening.houses {
    if evening.households[index] == 0 { continue }
    var leg = legs.all[legs.to_door[index] else panic("a household has no leg")]
    expect leg.end() == F32(evening.journey_to(index).meters)
    expect leg.singers == F32(evening.households[index])

    var corner = house.corner
    while routes.ways[corner]?.last is some(step) {
      expect leg.start == legs.all[leg.parent].end()
      leg = legs.all[leg.parent]
      expect leg.curve.to == evening.town.corners[corner]
      expect leg.meters == F32(routes.streets[step.street].meters)
      expect leg.singers == F32(routes.arriving[corner])
      corner = step.from
    }

    expect leg.start == 0
  }

  // There are no other legs, which would leave footprints where nobody went.
  expect legs.all.size
    == routes.arriving[1..].count(singers => singers > 0)
      + evening.households.count(singers => singers > 0)
}

test "a lane runs on from one leg to the next without a jump" {
  legs = Legs.of(Evening(1, 25)).all
  for leg in legs.filter(leg => leg.start > 0) {
    (parent, rank) = (legs[leg.parent], leg.first_rank + 0.5)
    expect (leg.point(0, leg.lane_of(rank)) - parent.point(1, parent.lane_of(rank))).length() < 0.01
  }
}
