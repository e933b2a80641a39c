test "a lantern's flight starts where it was, and ends just where its singer should be" (whim: u8) {
  (was, place) = (vec2(-120, 45), vec2(200, -80))
  var caroler = Caroler {
    at: was,
    whim: F32(whim) / 256,
    takeoff_offset: was - place,
    former_presence: 1,
  }

  caroler.fly(place, 0, 0)
  expect caroler.at == was and caroler.presence == 1

  // This singer is home by now on the new routes, so the lantern goes out as it lands.
  caroler.fly(place, 0, 1)
  expect caroler.at == place and caroler.aloft == 0 and caroler.presence == 0
}
