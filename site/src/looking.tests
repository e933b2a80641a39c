// Helpers for the tests that open the page and look at its picture.
import shading { Vec2, vec2 }
import test_tabs { BoundingBox, BrowserTab, TestColor, css, open_blank_tab, wait }
import ./camera { Camera }
import ./state
import ./town/evening { Evening }

// The page's own town, so that a test knows where to look.
pub fn first_evening() -> Evening { Evening(state.first_seed, state.first_stretch) }

// The GPU is slow in a test, so it only draws when `look` asks it to.
pub fn open_town(has_touch_screen: Bool = true) -> BrowserTab {
  tab = open_blank_tab()
  tab.add_gpu()
  if has_touch_screen { tab.add_touch_screen() }
  tab.resize(960, 600)
  tab.set_frame_rate(4)
  tab.visit("/")
  tab.set_gpu_drawing(false)
  wait(500ms)
  tab
}

pub fn open_paused(width: Int = 960, height: Int = 600) -> BrowserTab {
  tab = open_town()
  tab.resize(width, height)
  tab.press("p")
  wait(250ms)
  tab
}

pub fn look(tab: BrowserTab) {
  tab.set_gpu_drawing(true)
  wait(250ms)
  tab.set_gpu_drawing(false)
}

pub fn wind_to(tab: BrowserTab, thousandths: Int) {
  tab.type("Time of the evening", "{thousandths}")
}

// That's as many as can be moved.
pub fn move_sixteen_gates(tab: BrowserTab) {
  for gate in first_evening().town.gates {
    verb = if gate.kind == :bridge { "Block" } else { "Open" }
    if gate.name != "Ferry Bridge" { tab.press_in("{verb} {gate.name}", "enter") }
  }
}

// Clicks so far east and north of the middle of the square.
pub fn click_at(tab: BrowserTab, east: F32, north: F32) {
  point_at(tab, east, north)
  tab.pointer_down()
  tab.pointer_up()
}

pub fn point_at(tab: BrowserTab, east: F32, north: F32) {
  pixel = Camera {}.pixel_of(vec2(east, -north))
  tab.point_at(css("canvas"), F64(pixel.x), F64(pixel.y))
}

// Pinches a place to eight times its size, and returns what the camera should then be.
pub fn close_in(tab: BrowserTab, place: Vec2) -> Camera {
  pixel = Camera {}.pixel_of(place)
  (x, y) = (F64(pixel.x), F64(pixel.y))
  tab.finger_down(css("canvas"), x - 10, y, finger: 1)
  tab.finger_down(css("canvas"), x + 10, y, finger: 2)
  tab.finger_move(css("canvas"), x - 80, y, finger: 1)
  tab.finger_move(css("canvas"), x + 80, y, finger: 2)
  tab.finger_up(finger: 1)
  tab.finger_up(finger: 2)
  Camera { zoom: 8, center: place + (Camera {}.center - place) / 8 }
}

// Drags the town until a gate's button is in the middle of a box. Each drag starts in a corner of
// the window, where there's no panel.
pub fn drag_into(tab: BrowserTab, button: Str, box: BoundingBox) {
  window = tab.bounding_box(css("canvas"))
  for _ in 0..4 {
    from = tab.bounding_box(button)
    dx = (box.x + box.width / 2 - from.x - 13).clamp(8 - window.width, window.width - 8)
    dy = (box.y + box.height / 2 - from.y - 13).clamp(8 - window.height, window.height - 8)
    (x, y) = (if dx < 0 { window.width - 4 } else { 4 }, if dy < 0 { window.height - 4 } else { 4 })
    tab.point_at(css("canvas"), x, y)
    tab.pointer_down()
    tab.point_at(css("canvas"), x + dx, y + dy)
    tab.pointer_up()
    if tab.bounding_box(button).overlaps(box) { break }
  }

  wait(250ms)
  expect tab.bounding_box(button).overlaps(box)
}

pub fn color_at(tab: BrowserTab, place: Vec2, camera: Camera = Camera {}) -> TestColor {
  pixel = camera.pixel_of(place)
  tab.color_at(css("canvas"), F64(pixel.x), F64(pixel.y))
}

// ## Pixels of the window, whatever is there

pub fn middle_of(box: BoundingBox) -> (F64, F64) { (box.x + box.width / 2, box.y + box.height / 2) }

pub fn click_pixel(tab: BrowserTab, x: F64, y: F64) {
  tab.point_at(css("body"), x, y)
  tab.pointer_down()
  tab.pointer_up()
}

pub fn tap_pixel(tab: BrowserTab, x: F64, y: F64) {
  tab.finger_down(css("body"), x, y)
  tab.finger_up()
}

pub fn is_within(box: BoundingBox, outer: BoundingBox) -> Bool {
  outer.x <= box.x
    and box.x + box.width <= outer.x + outer.width
    and outer.y <= box.y
    and box.y + box.height <= outer.y + outer.height
}

// ## What the page says

pub fn street_used(tab: BrowserTab) -> Text { tab.texts(css(".stretch b"))[0] }

pub fn has_tool(tab: BrowserTab) -> Bool { tab.attribute("Snowdrifts", "aria-pressed") == "true" }

pub fn report(tab: BrowserTab) -> Text { tab.texts(css("[role=status] .report")).join("|") }

pub fn refusal(tab: BrowserTab) -> Text { tab.texts(css("[role=status] .refusal")).join("|") }

// All that the panels and the notices say, and where the sliders stand.
pub fn readings(tab: BrowserTab) -> List<Text> {
  tab.texts(css(".title, .census, .dock, .companion, .notice"))
    + ["Extra walking accepted", "Time of the evening"].map(slider => tab.value(slider))
}

pub fn sentence(singers: Str, farther: Str, street: Str) -> Text {
  "{singers} singers go another way, {farther} on average, and {street} street is used."
}

// ## What things look like

pub fn is_snow(color: TestColor) -> Bool { color.b > 110 and color.b > color.r + 30 }

pub fn is_bright(color: TestColor) -> Bool { color.r > 200 and color.r > color.b }

pub fn is_trodden(color: TestColor) -> Bool { color.g > 140 and color.b > 170 }

pub fn is_white(color: TestColor) -> Bool { color.r > 170 and color.g > 170 and color.b > 170 }

pub fn is_dark(color: TestColor) -> Bool { color.b < 85 and color.r < 60 }

pub fn is_red(color: TestColor) -> Bool { color.r > 150 and color.r > color.g + 30 }

pub fn is_guide(color: TestColor) -> Bool { color.g > 200 and color.r < 130 }
