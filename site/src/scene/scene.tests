test "the snow still falls when the page has been open for a week" {
  evening = Evening(2, 25)
  var scene = Scene(evening, Procession.of(evening))
  scene.step(7 * 24 * 3600, evening, 0, 0)
  before = copy scene.time
  scene.step(1.0 / 60.0, evening, 0, 0)
  expect scene.time != before
}
