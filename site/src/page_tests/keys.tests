// The keyboard.
import shading { vec2 }
import test_tabs { css, wait }
import ./helpers/opening { first_evening, open_town, wind_to }
import ./helpers/reading { has_card }

with test_tabs

test "the keys pause, walk with someone, zoom and lay out a new town" {
  set_time_limit(8m)
  tab = open_town()
  wait(13s)
  tab.press("p")
  expect tab.is_visible("Play")
  tab.press("w")
  expect tab.is_visible("Stand back")
  tab.press("+")
  expect tab.is_visible("Walk along")

  figures = tab.texts(css(".stretch b"))
  tab.press("n")
  expect tab.texts(css(".stretch b")) != figures and not has_card(tab)
}

test "the keys still zoom after a button has been pressed" {
  set_time_limit(8m)
  tab = open_town()
  tab.click("Block Mill Bridge")
  tab.press("+")
  expect tab.is_enabled("Zoom out")
}

test "every key works from every control, except that a slider keeps its arrows" {
  set_time_limit(8m)
  tab = open_town()
  tab.press("p")
  buttons: List<Text> = ["Block Mill Bridge", "Open Candle Alley", "Zoom in", "Play", "New town"]
  sliders: List<Text> = ["Extra walking accepted", "Time of the evening"]
  for control in buttons + sliders {
    tab.press_in(control, "+")
    expect tab.is_enabled("Zoom out")

    (box, values) = (tab.bounding_box("Block Market Bridge"), sliders.map(name => tab.value(name)))
    tab.press("right")
    expect (tab.bounding_box("Block Market Bridge") == box) == sliders.has(control)
    expect (sliders.map(name => tab.value(name)) != values) == sliders.has(control)

    tab.press("w")
    expect tab.is_visible("Stand back")
    tab.press("0")
    expect tab.is_disabled("Zoom out") and tab.is_visible("Walk along")
  }
}

test "with just the keys, the viewer can go to a house and pick it" {
  set_time_limit(8m)
  (tab, evening) = (open_town(), first_evening())
  tab.press("p")
  wind_to(tab, 1000)
  tab.focus("Play")
  for key in ["+", "+", "+", "left", "left", "down"] { tab.press(key) }

  // Two bridges' buttons show where the camera has got to.
  (mill, ferry) = (evening.town.gates[0], evening.town.gates[4])
  places = [mill, ferry].map(gate => evening.town.middle_of(evening.town.streets[gate.street]))
  boxes = [mill, ferry].map(gate => tab.bounding_box("Block {gate.name}"))
  meters_a_pixel = (places[1].x - places[0].x) / F32(boxes[1].x - boxes[0].x)
  anchor = vec2(F32(boxes[0].x - 3), F32(boxes[0].y + boxes[0].height / 2))
  middle = places[0] + vec2(9, 0) + (vec2(480, 300) - anchor) * meters_a_pixel

  tab.press("h")
  expect has_card(tab)
  shown = tab.texts(css(".companion dd"))
  nearby = List
    .filled_by(evening.houses.size, k => k)
    .filter(k => evening.households[k] > 0)
    .sorted_by(k => (evening.houses[k].at - middle).length().to_int_clamped())
  expect nearby[..3].any(k => {
    journey = evening.journey_to(k)
    shown == ["{journey.meters} m", "{journey.shortest_meters} m"]
  })
}

test "holding P pauses the evening, and leaves it paused" {
  set_time_limit(8m)
  tab = open_town()
  tab.key_down("p")
  tab.key_repeat("p")
  expect tab.is_visible("Play")
}

test "a held shortcut acts once, but a held camera key goes on" {
  set_time_limit(8m)
  tab = open_town()
  for key in ["n", "w", "p", "escape"] {
    tab.key_down(key)
    after_one = tab.screen()
    tab.key_repeat(key)
    expect tab.screen() == after_one
    tab.key_up(key)
  }

  tab.key_down("+")
  box = tab.bounding_box("Block Market Bridge")
  tab.key_repeat("+")
  expect tab.bounding_box("Block Market Bridge") != box
}
