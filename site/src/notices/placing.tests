import shading { vec2 }

test "wherever a place is in a small window, the notice keeps off it, and inside the window" {
  evening = Evening(2, 0)
  (window, zoom) = (each(vec2(320, 568), vec2(568, 320)), each(F32(1), 4, 16))
  dock = Rect { x: 8, y: F64(window.y) - 200, width: F64(window.x) - 16, height: 192 }
  around = Surroundings { size: vec2(272, 64), dock, panels: [dock], words: [] }
  place = evening.place_of(456)
  site = evening.network.drifts[456]?.site else panic("the street has no room")
  for k in 0..400 {
    var camera = Camera { window, zoom }
    pixel = window * vec2(F32(k % 20), F32(k / 20)) / 19
    camera.center += place - camera.place_under(pixel)
    box = box_for([456], around, evening, camera)
    drift = box_around(camera.pixel_of(site.from), camera.pixel_of(site.to), 10)
    expect not box.overlaps(drift)
    expect box.x >= 0 and box.x + box.width <= F64(window.x)
    expect box.y >= 0 and box.y + box.height <= F64(window.y)
  }
}
