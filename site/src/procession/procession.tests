import ../town/sample_evenings { Change, Changes, evening_after }
import ../town/land { distance_to_line, river_half_width }
import ../town/town { crowd_reach }

test "the whole crowd starts in the square, and each singer ends at their own door" {
  evening = Evening(each(0..3), 25)
  procession = Procession.of(evening)
  expect procession.census(0) == Census { in_square: 20_000, walking: 0, home: 0 }
  expect procession.census(procession.end) == Census { in_square: 0, walking: 0, home: 20_000 }
  expect procession.singers.all(singer => singer.place(procession.legs, 0).length() < square_radius)

  var next = 0
  for index, house in evening.houses {
    for singer in procession.singers[next..next + evening.households[index]] {
      expect (singer.place(procession.legs, procession.end) - house.door()).length() < 0.01
    }

    next += evening.households[index]
  }
}

test "nobody jumps, and nobody crosses the river but by an open bridge" {
  var evening = Evening(1, 40)
  for gate in evening.town.gates[1..4].map(gate => gate) { evening.toggle_gate(gate) }
  (town, procession) = (evening.town, Procession.of(evening))
  bridges = [town.gates[0], town.gates[4]].map(gate => town.middle_of(town.streets[gate.street]))
  for k in 0..singer_count by 50 {
    singer = procession.singers[k]
    var before = singer.place(procession.legs, 0), clock: F32 = 0
    while clock < singer.arrival {
      clock += 0.5
      at = singer.place(procession.legs, clock)
      expect (at - before).length() < 2.5
      if town.land.south_of_river(at).abs() < river_half_width - 4 {
        expect bridges.any(bridge => (bridge - at).length() < river_half_width)
      }

      before = at
    }
  }
}

// The lengths of a singer's steps, one for each meter of the clock, from standing still to the edge
// of the square.
fn steps_in_square(singer: Singer, legs: [Leg]) -> List<F32> {
  places = List.filled_by(53, k => singer.place(legs, singer.departure + F32(k - 10)))
  List.filled_by(52, k => (places[k + 1] - places[k]).length())
}

// With only Ferry Bridge open, many have to leave by the side of the square that's away from home.
test "nobody leaps across the square, or takes the long way round it" {
  evening = evening_after(2, [:toggle_gate(0), :toggle_gate(1), :toggle_gate(2), :toggle_gate(3)])
  procession = Procession.of(evening)
  var longest_step: F32 = 0, longest_walk: F32 = 0
  for singer in procession.singers {
    steps = steps_in_square(singer, procession.legs)
    longest_step = max(longest_step, steps.max() else 0)
    longest_walk = max(longest_walk, steps.sum())
  }

  expect longest_step < 3
  expect longest_walk < square_radius + 5
}

// The straight line that a house's measured route is on, for each of its meters.
fn lines_home(index: Size, evening: Evening) -> List<(Vec2, Vec2)> {
  (corners, routes, house) = (evening.network.corners, evening.routes, evening.houses[index])
  var corner = evening.network.doorsteps[index]
  var lines = List.filled(house.path_meters, (corners[corner], house.door()))
  while routes.ways[corner]?.last is some(step) {
    lines.grow_by(routes.pieces[step.piece].meters, (corners[step.from], corners[corner]))
    corner = step.from
  }

  lines.reversed()
}

// What a singer's lane adds to their walk. On the outside of a bend, that's the lane's distance
// from the middle of the crowd times the angle turned, and on the inside it saves as much. But if
// the bend is tighter than that distance, the lane doubles back, and those steps count too.
fn meters_added_by_lane(singer: Singer, legs: [Leg]) -> F32 {
  var leg = legs[singer.last_leg], added: F32 = 0, until: F32 = 1
  while leg.start > 0 {
    for k in 0..20 {
      (from, to) = (until * F32(k) / 20, until * F32(k + 1) / 20)
      turned = leg.curve.heading(from).cross(leg.curve.heading(to))
      saved = leg.lane_of(singer.rank) * leg.width_at((from + to) / 2) * turned
      along_middle = (leg.curve.point(to) - leg.curve.point(from)).length()
      added += (along_middle - saved).abs() - along_middle
    }

    (leg, until) = (legs[leg.parent], legs[leg.parent].share_at(leg.start))
  }

  added
}

fn expect_singers_on_their_routes(evening: Evening) {
  procession = Procession.of(evening)
  for k in 0..singer_count by 37 {
    singer = procession.singers[k]
    lines = lines_home(singer.house, evening)
    measured = F32(evening.journey_to(singer.house).meters)
    expect (singer.arrival - singer.departure - measured).abs() < 0.01

    in_square = steps_in_square(singer, procession.legs)
    expect in_square.sum() < square_radius + 5

    var before = singer.place(procession.legs, singer.departure + square_radius)
    var drawn = square_radius, farthest: F32 = 0, longest_step = in_square.max() else 0
    for meter in square_radius.to_int_clamped()..lines.size {
      at = singer.place(procession.legs, singer.departure + F32(meter + 1))
      farthest = max(farthest, distance_to_line(at, lines[meter].0, lines[meter].1))
      longest_step = max(longest_step, (at - before).length())
      drawn += (at - before).length()
      before = at
    }

    expect longest_step < 5
    expect farthest < crowd_reach
    expected = measured + meters_added_by_lane(singer, procession.legs)
    expect (drawn - expected).abs() < measured * 0.04 + 15
  }
}

test "a drawn singer keeps to the measured route, never leaps, and walks about as far" (
  seed: u32,
  changes: Changes,
) {
  set_time_limit(8m)
  expect_singers_on_their_routes(evening_after(seed, changes))
}

test "so does one on the outside of a wide crowd, at one bend after another" {
  expect_singers_on_their_routes(Evening(14, 90))
}

test "so does one on the inside, when drifts send the whole crowd round sharp bends" {
  set_time_limit(8m)
  changes: List<Change> = [
    :toggle_gate(0), :toggle_gate(2), :toggle_gate(3), :toggle_gate(4), :maze(138),
  ]
  expect_singers_on_their_routes(evening_after(1142, changes))
}

test "a singer's company is everyone else who takes the street that they're in" {
  evening = Evening(1, 25)
  (procession, routes) = (Procession.of(evening), evening.routes)
  for k in 0..singer_count by 100 {
    singer = procession.singers[k]
    expect singer.stage(procession.legs, singer.arrival) == :home
    expect singer.stage(procession.legs, singer.arrival - 1) == :nearly_home

    var corner = evening.network.doorsteps[singer.house]
    while routes.ways[corner] is some(way) and way.last is some(step) {
      if step.from < evening.town.corners.size {
        stage = singer.stage(procession.legs, singer.departure + F32(way.meters) - 1)
        expect stage
          == if step.from == 0 { :in_square } else { :walking(routes.arriving[corner] - 1) }
      }

      corner = step.from
    }
  }
}

test "the sections cover the legs, and each knows when the singers who pass along it set out" {
  procession = Procession.of(Evening(1, 25))
  legs = procession.legs
  expect procession.sections.sum(section => section.to - section.from)
    == legs.sum(leg => leg.meters)

  // For each leg, how far from the square each of its singers leaves it, and when they set out.
  var leaving = List.filled(legs.size, List<(F32, F32)>())
  for singer in procession.singers {
    var index = singer.last_leg, until = legs[singer.last_leg].end()
    while until > 0 {
      leaving[index].push((until, singer.departure))
      (index, until) = (legs[index].parent, legs[index].start)
    }
  }

  for section in procession.sections {
    passing = leaving[section.leg].filter(((until, _)) => until > section.from)
    departures = passing.map(((_, departure)) => departure)
    expect passing.all(((until, _)) => until >= section.to > section.from)
    expect departures.min() == section.departures.first
    expect departures.max() == section.departures.last
  }
}

test "the census agrees with what each singer is doing" {
  procession = Procession.of(Evening(1, 25))
  clock = procession.end * F32(each(1..10)) / 10
  stages = procession.singers.map(singer => singer.stage(procession.legs, clock))
  expect procession.census(clock) == Census {
    in_square: stages.count(stage => stage == :in_square),
    walking: stages.count(stage => stage is :walking(_) | :nearly_home),
    home: stages.count(stage => stage == :home),
  }
}

test "a change of routes doesn't change when anyone leaves" {
  var evening = Evening(1, 0)
  before = Procession.of(evening).singers.map(singer => singer.departure)
  evening.set_stretch(60)
  expect Procession.of(evening).singers.map(singer => singer.departure) == before
}
