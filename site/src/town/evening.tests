import ./town

pub type GateNumber = Int where 0 <= it < 17
pub type SliderStop = Int where 0 <= it <= 20

// What can happen to an evening.
pub type Change = toggle(GateNumber) | slide(SliderStop) | next_night
pub type Changes = List<Change> where it.size <= 6

pub fn evening_after(seed: Int, changes: [Change]) -> Evening {
  var evening = Evening(seed, 25)
  for change in changes {
    match change {
      :toggle(number) => _ = evening.toggle(copy evening.town.gates[number])
      :slide(stop) => evening.set_stretch(stop * 5)
      :next_night => evening.invite_new_singers()
    }
  }

  evening
}

fn gates_of(evening: Evening, kind: town.GateKind) -> List<Gate> {
  evening.town.gates.filter(gate => gate.kind == kind)
}

test "a modest detour saves a good deal of street" {
  routes = Evening(each(0..8), 25).routes
  expect routes.meters_used() * 100 < routes.unmerged_meters * 92
}

test "a blocked bridge's singers cross by the others, and the last can't be blocked" {
  var evening = Evening(1, 25)
  bridges = gates_of(evening, :bridge)
  northerners = bridges.sum(bridge => evening.singers_through(bridge))
  for bridge in bridges[..4] { expect evening.toggle(bridge) }
  expect not evening.toggle(bridges[4])
  expect bridges.map(bridge => evening.singers_through(bridge)) == [0, 0, 0, 0, northerners]
}

test "night follows night with only one bridge open, and it still can't be blocked" {
  var evening = Evening(each(0..4), 25)
  bridges = gates_of(evening, :bridge)
  for bridge in bridges[1..] { expect evening.toggle(bridge) }
  for _ in 0..3 {
    before = copy evening.households
    evening.invite_new_singers()
    expect evening.households != before and not evening.toggle(bridges[0])
  }
}

test "most alleys are taken once they're opened" {
  var evening = Evening(each(0..4), 25)
  alleys = gates_of(evening, :alley)
  expect alleys.all(alley => evening.singers_through(alley) == 0)
  for alley in alleys { expect evening.toggle(alley) }
  expect alleys.count(alley => evening.singers_through(alley) > 0) > 6
}

test "another night brings out other households, who are routed to their own corners" {
  var evening = Evening(1, 25)
  before = copy evening.households
  evening.invite_new_singers()
  expect evening.households != before
  var expected = List.filled(evening.town.corners.size, 0)
  for index, house in evening.houses { expected[house.corner] += evening.households[index] }
  for corner, singers in evening.routes.residents { expect singers == expected[corner] }
}
