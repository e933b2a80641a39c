test "the snow still falls when the page has been open for a week" {
  evening = Evening(2, 25)
  var scene = Scene(evening, Procession.of(evening))
  scene.step(7 * 24 * 3600, evening, 0, 0)
  before = copy scene.time
  scene.step(1.0 / 60.0, evening, 0, 0)
  expect scene.time != before
}

test "a frame moves things on by its own length, however long the page has been open" {
  evening = Evening(2, 25)
  var scene = Scene(evening, Procession.of(evening))
  for doublings in 0..25 {
    scene.step(F32(1 << doublings), evening, 0, 0)
    for frame_rate in [F32(30), 60, 144, 240] {
      before = copy scene.time
      scene.step(1 / frame_rate, evening, 0, 0)
      expect 0.95 < (scene.time - before) * frame_rate < 1.05
    }
  }
}
