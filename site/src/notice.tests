import shading { vec2 }

test "a report's figures are put in words" {
  expect describe_report(Report { singers: 1, farther: -1200, street: 0 })
    == "1 singer goes another way, 1,200 m less far on average, and just as much street is used."
  expect describe_report(Report { singers: 20_000, farther: 0, street: 1 })
    == "20,000 singers go another way, 0 m farther on average, and 1 m more street is used."
  expect describe_report(Report { singers: 0, farther: 0, street: 0 }) == "Nobody goes another way."
}

test "a refusal says why" {
  expect describe_refusal(:cuts_off(1), "Ivy Alley")
    == "Ivy Alley has to stay open, or 1 house would be cut off."
  expect describe_refusal(:cuts_off(1230), "That street")
    == "That street has to stay open, or 1,230 houses would be cut off."
  expect describe_refusal(:no_room, "That street").contains("no room for a drift")
  expect describe_refused_put_back(:cuts_off(1))
    == "The gates can't go back while these drifts lie. "
      + "An alley has to stay open, or 1 house would be cut off."
}

test "wherever a place is in a small window, the notice keeps off it, and inside the window" {
  evening = Evening(2, 0)
  (window, zoom) = (each(vec2(320, 568), vec2(568, 320)), each(F32(1), 4, 16))
  dock = Rect { x: 8, y: F64(window.y) - 200, width: F64(window.x) - 16, height: 192 }
  layout = Layout { size: vec2(272, 64), dock, panels: [dock], words: [] }
  (notice, place) = (Notice { text: "", streets: [456] }, evening.place_of(456))
  site = evening.network.drifts[456]?.site else panic("the street has no room")
  for k in 0..400 {
    var camera = Camera { window, zoom }
    pixel = window * vec2(F32(k % 20), F32(k / 20)) / 19
    camera.center += place - camera.place_under(pixel)
    box = notice.box(layout, evening, camera)
    drift = box_around(camera.pixel_of(site.from), camera.pixel_of(site.to), 10)
    expect not box.overlaps(drift)
    expect box.x >= 0 and box.x + box.width <= F64(window.x)
    expect box.y >= 0 and box.y + box.height <= F64(window.y)
  }
}
