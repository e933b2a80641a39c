import ./houses { built_town }

test "each piece of street is as long as it looks, and the pieces add up to the town's streets" {
  (town, houses) = built_town(each(0..3))
  network = Network.of(town, houses)
  expect network.pieces.sum(piece => piece.meters) == town.streets.sum(street => street.meters)
  for piece in network.pieces {
    length = (network.corners[piece.a] - network.corners[piece.b]).length()
    expect (F32(piece.meters) - length).abs() < 0.51
  }
}

test "each doorstep is straight out from its door, as far as the path says" {
  (town, houses) = built_town(each(0..3))
  network = Network.of(town, houses)
  for index, house in houses {
    in_street = house.door() + house.facing * F32(house.path_meters)
    expect (network.corners[network.doorsteps[index]] - in_street).length() < 0.01
  }
}
