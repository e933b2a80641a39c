import ../town/land { river_half_width }

test "the whole crowd starts in the square, and each singer ends at their own door" {
  evening = Evening(each(0..3), 25)
  procession = Procession.of(evening)
  expect procession.census(0) == Census { in_square: 20_000, walking: 0, home: 0 }
  expect procession.census(procession.end) == Census { in_square: 0, walking: 0, home: 20_000 }
  expect procession.singers.all(singer => singer.place(procession.legs, 0).length() < square_radius)

  var next = 0
  for index, house in evening.houses {
    for singer in procession.singers[next..next + evening.households[index]] {
      expect (singer.place(procession.legs, procession.end) - house.door()).length() < 0.01
    }

    next += evening.households[index]
  }
}

test "nobody jumps, and nobody crosses the river but by an open bridge" {
  var evening = Evening(1, 40)
  for gate in evening.town.gates[1..4].map(gate => gate) { expect evening.toggle(gate) }
  (town, procession) = (evening.town, Procession.of(evening))
  bridges = [town.gates[0], town.gates[4]].map(gate => town.middle_of(town.streets[gate.street]))
  for k in 0..singer_count by 50 {
    singer = procession.singers[k]
    var before = singer.place(procession.legs, 0), clock: F32 = 0
    while clock < singer.arrival {
      clock += 0.5
      at = singer.place(procession.legs, clock)
      expect (at - before).length() < 2.5
      if town.land.south_of_river(at).abs() < river_half_width - 4 {
        expect bridges.any(bridge => (bridge - at).length() < river_half_width)
      }

      before = at
    }
  }
}

test "a change of routes doesn't change when anyone leaves" {
  var evening = Evening(1, 0)
  before = Procession.of(evening).singers.map(singer => singer.departure)
  evening.set_stretch(60)
  expect Procession.of(evening).singers.map(singer => singer.departure) == before
}
