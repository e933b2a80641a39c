// Zooming, by a pinch or by the wheel. A browser that magnifies the page takes the fingers from it,
// so a town that has followed the whole of a pinch shows that the page wasn't magnified.
import shading { vec2 }
import test_tabs { BrowserTab, css, wait }
import ./helpers/looking { color_at, is_dark, is_snow, look }
import ./helpers/opening { first_evening, open_paused, open_town }
import ./helpers/pointing { Point, close_in, drag, middle_of, pinch, pixel, press }
import ./helpers/reading { has_tool, is_within, readings }

with test_tabs

test "a pinch zooms in on the place between the fingers" {
  set_time_limit(8m)
  (tab, river) = (open_town(), first_evening().town.land.river_at(250))
  camera = close_in(tab, river)
  look(tab)
  expect is_dark(color_at(tab, river + vec2(0, 6), camera))
  expect is_snow(color_at(tab, river + vec2(0, 21), camera))
}

// How many pixels apart the two outermost bridges are.
fn town_width(tab: BrowserTab) -> F64 {
  bridges = tab.bounding_boxes(css(".gate.bridge"))
  middle_of(bridges[4]).x - middle_of(bridges[0]).x
}

test "on a phone, a pinch on a companion's card or the stretch's words zooms just the town" {
  set_time_limit(8m)
  tab = open_paused(390, 844)
  tab.tap("Walk with someone")
  for target in [".companion", ".stretch p"] {
    tab.press("0")
    middle = middle_of(tab.bounding_box(css(target)))
    before = town_width(tab)
    pinch(tab, middle.each_side(20), middle.each_side(90))
    expect (town_width(tab) / before - 4.5).abs() < 0.05
    panels = tab.bounding_boxes(css(".panel"))
    expect panels.size == 3 and panels.all(box => is_within(box, tab.bounding_box(css("canvas"))))
    expect tab.texts(css(".stretch output")) == ["25%"]
  }
}

// The tool is in hand, and every control is on the page.
fn open_with_everything() -> BrowserTab {
  tab = open_paused()
  for key in ["d", "w", "0"] { tab.press(key) }
  tab.click("Block Goose Bridge")
  tab.click("Snowdrifts")
  wait(250ms)
  tab
}

// The middle of each thing that lies on the town, with one gate for all.
fn starting_places(tab: BrowserTab) -> List<Point> {
  things =
    css("main :is(button:not(.gate), input, section, header, p, dl), .gate.bridge:not(.open)")
  tab.bounding_boxes(things).map(box => middle_of(box))
}

test "wherever a pinch starts, it zooms the town and does nothing else" {
  set_time_limit(20m)
  tab = open_with_everything()
  tab.press("+")
  (width, before) = (town_width(tab), readings(tab))

  // The other finger is on a street, where a tap would lay a drift.
  street = pixel(430, 310)
  for place in starting_places(tab) {
    for (first, second) in [(place, street), (street, place)] {
      nearer = pixel(first.x * 0.75 + second.x * 0.25, first.y * 0.75 + second.y * 0.25)
      pinch(tab, [first, second], [nearer])
      expect (town_width(tab) / width - 0.75).abs() < 0.01 and readings(tab) == before
      for key in ["0", "+"] { tab.press(key) }
    }
  }
}

test "one finger still works the sliders and the buttons, and doesn't drag the town by a panel" {
  set_time_limit(8m)
  tab = open_paused(390, 844)
  bridge = tab.bounding_box("Block Market Bridge")
  for (slider, most) in [("Extra walking accepted", "100"), ("Time of the evening", "1000")] {
    box = tab.bounding_box(slider)
    press(tab, Point { target: slider, x: 2, y: box.height / 2 }, by: :finger)
    expect tab.value(slider) == "0"
    tab.finger_down(slider, 2, box.height / 2)
    tab.finger_move(slider, box.width, box.height / 2)
    expect tab.value(slider) == most
    tab.finger_up()
  }

  expect tab.texts(css(".stretch output")) == ["100%"]
    and tab.texts(css(".census dd"))[2] == "20,000"

  // A finger that slides to where the thumb already is leaves it there.
  box = tab.bounding_box("Extra walking accepted")
  near_end = Point { target: "Extra walking accepted", x: box.width - 17, y: box.height / 2 }
  drag(tab, near_end, [near_end.moved(22, 0)], by: :finger)
  expect tab.texts(css(".stretch output")) == ["100%"]

  on_words = Point { target: css(".stretch p"), x: 20, y: 10 }
  drag(tab, on_words, [on_words.moved(100, 0)], by: :finger)
  expect tab.bounding_box("Block Market Bridge") == bridge
  tab.tap("Snowdrifts")
  expect has_tool(tab)
}

test "the wheel zooms the town, but not from a panel" {
  set_time_limit(8m)
  tab = open_paused()
  before = town_width(tab)
  tab.scroll_by(css(".stretch p"), 0, -100)
  expect town_width(tab) == before
  tab.scroll_by(css("canvas"), 0, -100)
  expect town_width(tab) > before + 1
}
