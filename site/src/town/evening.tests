import ./houses { address_of }
import ./sample_evenings {
  Change, Changes, GateNumber, evening_after, gate_named, gates_of, snowed_in_evening, street_at,
}
import ./slow_models {
  Figures, closings_of, houses_over_river, plain_figures, plain_report, shortest_ways_to_doors,
  ways_to_doors,
}

// This is for sample_evenings.tests, since no other file of tests may set an evening's routes.
pub fn plan_along(pieces: [Piece], edit evening: Evening) {
  evening.routes =
    plan(pieces, evening.routes.residents, evening.routes.stretch) else panic("somebody is cut off")
}

// ## The routes and their figures

test "nobody in the first town exceeds the stretch over a way in from either end of their street" {
  stretch = each(25, 0)
  evening = Evening(2, stretch)
  var too_far = 0
  for index, shortest in shortest_ways_to_doors(evening) {
    singers = evening.households[index]
    if singers > 0 and evening.journey_to(index).meters * 100 > shortest * (100 + stretch) {
      too_far += singers
    }
  }

  expect too_far == 0
}

// Journey.of proves the stretch against `shortest_meters`, and `meters_used` counts all but the
// paths. So those two have to mean what a viewer would take them to.
test "a shortest way is the shortest to the door, and no street is passed off as a door's path" (
  seed: u32,
  changes: Changes,
) {
  set_time_limit(8m)
  evening = evening_after(seed, changes)
  for index, shortest in shortest_ways_to_doors(evening) {
    if evening.households[index] == 0 { continue }
    expect evening.journey_to(index).shortest_meters == shortest
    expect evening.houses[index].path_meters == address_of(evening.houses[index], evening.town).path
  }
}

test "the figures agree with following each household home" (seed: u32, changes: Changes) {
  set_time_limit(8m)
  evening = evening_after(seed, changes)
  expect plain_figures(evening) == Figures {
    used: evening.routes.meters_used(),
    unmerged: evening.routes.unmerged_meters,
    longest_detour: evening.longest_detour(),
  }
}

// The percentage of street that the search saves in towns 0 to 7, rounded down. A search that does
// better should raise these.
const savings_by_stretch: [(Stretch, [Int; 8]); 4] = [
  (5, [7, 8, 7, 7, 12, 7, 6, 7]),
  (25, [16, 21, 19, 18, 23, 20, 19, 20]),
  (50, [20, 24, 24, 22, 26, 23, 22, 23]),
  (100, [22, 24, 26, 24, 28, 24, 24, 26]),
]

test "a modest detour saves a good deal of street, and no less than it has before" {
  (stretch, savings) = savings_by_stretch[each(0..4)]
  seed = each(0..8)
  figures = plain_figures(Evening(seed, stretch))
  expect (figures.unmerged - figures.used) * 100 / figures.unmerged >= savings[seed]
}

test "in a town, each stop of the slider uses no more street than the one below" {
  var evening = evening_after(each(0..8), each([], [:toggle_gate(2), :toggle_gate(5), :next_night]))
  var used = List<Int>()
  for stop in 0..=20 {
    evening.set_stretch(stop * 5)
    used.push(evening.routes.meters_used())
  }

  expect used == used.sorted().reversed() and used[0] > used[1] > used[5] > used[20]
}

test "another night brings out other households, who are routed to their own doorsteps" {
  var evening = Evening(1, 25)
  before = copy evening.households
  evening.invite_new_singers()
  expect evening.households != before
  var expected = List.filled(evening.network.corners.size, 0)
  for index, doorstep in evening.network.doorsteps {
    expected[doorstep] += evening.households[index]
  }

  for corner, singers in evening.routes.residents { expect singers == expected[corner] }
}

test "a report agrees with following each household home" (
  seed: u32,
  changes: Changes,
  number: GateNumber,
) {
  set_time_limit(8m)
  before = evening_after(seed, changes)
  var cleared = copy before
  report = cleared.clear_drifts()
  expect report == plain_report(before, cleared) and cleared.drifted_streets().is_empty()
  expect before.town.gates.all(gate => cleared.is_open(gate) == before.is_open(gate))

  var toggled = copy cleared
  gate_report = toggled.toggle_gate(before.town.gates[number]) catch :cuts_off(_) { return }
  expect gate_report == plain_report(cleared, toggled)
}

// ## Gates

test "a blocked bridge's singers cross by the others, and the last can't be blocked" {
  var evening = Evening(1, 25)
  bridges = gates_of(evening, :bridge)
  northerners = bridges.sum(bridge => evening.singers_through(bridge))
  for bridge in bridges[..4] { evening.toggle_gate(bridge) }
  expect evening.toggle_gate(bridges[4]) fails :cuts_off(houses)
    and houses == houses_over_river(evening)
  expect bridges.map(bridge => evening.singers_through(bridge)) == [0, 0, 0, 0, northerners]
}

test "night follows night with only one bridge open, and it still can't be blocked" {
  var evening = Evening(each(0..4), 25)
  bridges = gates_of(evening, :bridge)
  for bridge in bridges[1..] { evening.toggle_gate(bridge) }
  for _ in 0..3 {
    before = copy evening.households
    evening.invite_new_singers()
    expect evening.households != before
    expect evening.toggle_gate(bridges[0]) fails :cuts_off(houses)
      and houses == houses_over_river(evening)
  }
}

test "most alleys are taken once they're opened" {
  var evening = Evening(each(0..4), 25)
  alleys = gates_of(evening, :alley)
  expect alleys.all(alley => evening.singers_through(alley) == 0)
  for alley in alleys { evening.toggle_gate(alley) }
  expect alleys.count(alley => evening.singers_through(alley) > 0) > 6
}

// ## Drifts

test "a drift is refused just when it has no room or cuts off houses, and says how many" (
  seed: u32,
  changes: Changes,
  number: u16,
) {
  set_time_limit(8m)
  before = evening_after(seed, changes)
  street = number % before.town.streets.size
  var evening = copy before, closings = closings_of(before)
  drift = before.network.drifts[street] else {
    expect evening.toggle_drift(street) fails :no_room
    expect evening.routes == before.routes
    return
  }

  closings[street] = if closings[street] is none { drift.site.along } else { none }
  cut_off = ways_to_doors(closings, before).count(way => way is none)
  if cut_off > 0 {
    expect evening.toggle_drift(street) fails :cuts_off(houses) and houses == cut_off
    expect evening.routes == before.routes
  } else {
    evening.toggle_drift(street)
    expect closings_of(evening) == closings
  }
}

test "a drift near the square sends thousands round, and clearing it restores every route" {
  var evening = Evening(2, 25)
  (first, street) = (copy evening.routes, street_at(-48, 30, evening))
  expect first.meters_used() == 9801
  expect evening.toggle_drift(street) == Report { singers: 4566, farther: 23, street: -73 }
  expect evening.routes.meters_used() == 9728
  expect evening.toggle_drift(street) == Report { singers: 4566, farther: -23, street: 73 }
  expect evening.routes == first
}

test "a drift where nobody walks changes no route, and a blocked bridge is reported too" {
  var evening = Evening(2, 25)
  street = street_at(312, 242, evening)
  expect evening.toggle_drift(street).singers == 0 and evening.has_drift(street)
  expect evening.toggle_drift(street).singers == 0
  goose = gate_named("Goose Bridge", evening)
  expect evening.toggle_gate(goose) == Report { singers: 1142, farther: 111, street: 7 }
}

test "an open alley makes way for a drift, and then can't be shut until that's cleared" {
  var evening = Evening(2, 25)
  (street, alley) = (street_at(-340, 97, evening), gate_named("Mitten Alley", evening))
  expect evening.toggle_drift(street) fails :cuts_off(3)
  expect evening.toggle_gate(alley) == Report { singers: 180, farther: -64, street: -48 }
  expect evening.toggle_drift(street) == Report { singers: 128, farther: 38, street: 30 }
  expect evening.toggle_gate(alley) fails :cuts_off(3)
  expect evening.routes.meters_used() == 9783
  evening.toggle_drift(street)
  evening.toggle_gate(alley)
  expect not evening.is_open(alley)
}

test "two drifts give the same routes in either order, and clearing them restores the first" {
  first = Evening(2, 25)
  (west, east) = (street_at(-48, 30, first), street_at(135, 49, first))
  var one = copy first, other = copy first
  for street in [west, east] { one.toggle_drift(street) }
  for street in [east, west] { other.toggle_drift(street) }
  expect one.routes == other.routes and one.drifted_streets() == [east, west]
  expect one.routes.meters_used() == 9753 and one.routes.unmerged_meters == 9753 + 2425
  expect one.clear_drifts() == Report { singers: 8383, farther: -22, street: 48 }
  expect one.routes == first.routes
}

test "a drift is refused in a dead end, even though nobody from there is out" {
  var evening = Evening(2, 25)
  street = street_at(152, 279, evening)
  for index, house in evening.houses {
    expect house.street != street or evening.households[index] == 0
  }

  expect evening.toggle_drift(street) fails :cuts_off(3)
}

test "a street whose doorsteps leave no room refuses a drift" {
  var evening = Evening(21, 25)
  expect evening.town.gate_on(69) is none
  expect evening.toggle_drift(69) fails :no_room
  expect evening.drifted_streets().is_empty()
}

test "with a drift tried in every street, each house has one way home, night after night" {
  set_time_limit(8m)
  var evening = snowed_in_evening()
  (drifts, households) = (evening.drifted_streets(), copy evening.households)
  for stop in 0..=20 {
    evening.set_stretch(stop * 5)
    expect evening.routes.meters_used() == evening.routes.unmerged_meters
    expect evening.longest_detour() == 0
  }

  evening.invite_new_singers()
  expect evening.households != households and evening.drifted_streets() == drifts
  expect Evening(3, 25).drifted_streets().is_empty()
}

// ## Putting the gates back

type GateNumbers = List<GateNumber> where it.size <= 4

fn toggle_gates(names: [Str], edit evening: Evening) {
  for name in names { evening.toggle_gate(gate_named(name, evening)) }
}

test "putting back a bridge and an alley is one change, and restores every route" {
  var evening = Evening(2, 25)
  first = copy evening.routes
  expect evening.moved_gates().is_empty()
  toggle_gates(["Goose Bridge", "Mitten Alley"], edit evening)
  expect evening.moved_gates().map(gate => gate.name) == ["Goose Bridge", "Mitten Alley"]
  expect evening.put_gates_back() == Report { singers: 1322, farther: -87, street: 33 }
  expect evening.routes == first and evening.moved_gates().is_empty()
}

test "no gate is put back while a drift leaves an alley as the only way to some houses" {
  var evening = Evening(2, 25)
  street = street_at(-340, 97, evening)
  toggle_gates(["Goose Bridge", "Mitten Alley"], edit evening)
  evening.toggle_drift(street)
  before = copy evening.routes
  expect evening.put_gates_back() fails :cuts_off(3)
  expect evening.routes == before
  evening.toggle_drift(street)
  evening.put_gates_back()
  expect evening.routes == Evening(2, 25).routes
}

test "an alley that's needed only while a bridge is blocked is put back along with it" {
  var evening = Evening(2, 25)
  (town, alley) = (copy evening.town, gate_named("Ivy Alley", evening))

  // A wall of drifts divides the north bank, and the alley is the one gap in it.
  wall = evening.place_of(alley.street).x
  for index, street in town.streets {
    (from, to) = town.ends_of(street)
    is_crossing = (from.x < wall) != (to.x < wall) and town.land.south_of_river(from) < 0
    if is_crossing and index != alley.street { evening.toggle_drift(index) }
  }

  walled = copy evening.routes
  toggle_gates(["Ivy Alley", "Ferry Bridge"], edit evening)
  expect evening.toggle_gate(alley) fails :cuts_off(_)
  evening.put_gates_back()
  expect evening.routes == walled
}

// Most changes leave the gates alone, so `numbers` moves some more of them first.
test "the gates go back to open bridges and shut alleys, unless that cuts off houses" (
  seed: u32,
  numbers: GateNumbers,
  changes: Changes,
) {
  set_time_limit(8m)
  before = evening_after(seed, numbers.map(number => Change.toggle_gate(number)) + changes)
  expect before.moved_gates()
    == gates_of(before, :bridge).filter(gate => not before.is_open(gate))
      + gates_of(before, :alley).filter(gate => before.is_open(gate))

  var evening = copy before, closings = closings_of(before)
  for gate in before.town.gates {
    middle = F32(before.town.streets[gate.street].meters) / 2
    closings[gate.street] = if gate.kind == :alley { middle } else { none }
  }

  cut_off = ways_to_doors(closings, before).count(way => way is none)
  if cut_off > 0 {
    expect evening.put_gates_back() fails :cuts_off(houses) and houses == cut_off
    expect evening.routes == before.routes
  } else {
    report = evening.put_gates_back()
    expect closings_of(evening) == closings and report == plain_report(before, evening)
    expect evening.households == before.households
    expect evening.routes.stretch == before.routes.stretch
  }
}
