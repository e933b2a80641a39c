fn length_of(line: [Vec2]) -> F32 {
  var total: F32 = 0
  for k in 1..line.size { total += (line[k] - line[k - 1]).length() }
  total
}

test "a companion's two lines lead from the door to the square, and are about as long as their figures" {
  evening = Evening(1, 60)
  procession = Procession.of(evening)
  for index in 0..20_000 by 500 {
    companion = Companion.of(index, evening, procession)
    expect companion.route[0] == evening.houses[companion.singer.house].door()
    expect companion.shortest_route[0] == companion.route[0]
    expect companion.shortest_route.last() == Vec2.zero()
    expect (length_of(companion.shortest_route) - F32(companion.journey.shortest_meters)).abs() < 5
    expect 0.9 < length_of(companion.route + [Vec2.zero()]) / F32(companion.journey.meters) < 1.15
  }
}
