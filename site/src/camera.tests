test "the place under a pinch stays under it" {
  var camera = Camera { zoom: 3 }
  held = camera.place_under(vec2(300, 200))
  camera.follow(Motion { x: 340, y: 190, dx: 40, dy: -10, scale: 2 })
  expect camera.zoom == 6
  expect (camera.pixel_of(held) - vec2(340, 190)).length() < 0.01
}

test "the town can't be dragged or zoomed out of sight" {
  var camera = Camera { zoom: each(1, 2, 16) }
  camera.follow(Motion { x: 0, y: 0, dx: 1e6, dy: -1e6, scale: each(0, 1, 1e9) })
  expect 1 <= camera.zoom <= most_zoom
  expect ((camera.center - town_middle) / town_reach).max_abs_component() < 1.1
}

test "zooming all the way out brings the town back to the middle" {
  var camera = Camera { center: vec2(300, 100), zoom: 8 }
  camera.follow(Motion { x: 480, y: 300, scale: 0 })
  expect camera == Camera {}
}
