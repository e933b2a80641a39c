// Works the page with a mouse or with fingers.
import shading { Vec2, vec2 }
import test_tabs { BoundingBox, BrowserTab, css, wait }
import ../../camera { Camera }

pub fn middle_of(box: BoundingBox) -> (F64, F64) { (box.x + box.width / 2, box.y + box.height / 2) }

// Clicks so far east and north of the middle of the square.
pub fn click_at(tab: BrowserTab, east: F32, north: F32) {
  point_at(tab, east, north)
  tab.pointer_down()
  tab.pointer_up()
}

pub fn point_at(tab: BrowserTab, east: F32, north: F32) {
  pixel = Camera {}.pixel_of(vec2(east, -north))
  tab.point_at(css("canvas"), F64(pixel.x), F64(pixel.y))
}

pub fn click_pixel(tab: BrowserTab, x: F64, y: F64) {
  tab.point_at(css("body"), x, y)
  tab.pointer_down()
  tab.pointer_up()
}

pub fn tap_pixel(tab: BrowserTab, x: F64, y: F64) {
  tab.finger_down(css("body"), x, y)
  tab.finger_up()
}

// Pinches a place to eight times its size, and returns what the camera should then be.
pub fn close_in(tab: BrowserTab, place: Vec2) -> Camera {
  pixel = Camera {}.pixel_of(place)
  (x, y) = (F64(pixel.x), F64(pixel.y))
  tab.finger_down(css("canvas"), x - 10, y, finger: 1)
  tab.finger_down(css("canvas"), x + 10, y, finger: 2)
  tab.finger_move(css("canvas"), x - 80, y, finger: 1)
  tab.finger_move(css("canvas"), x + 80, y, finger: 2)
  tab.finger_up(finger: 1)
  tab.finger_up(finger: 2)
  Camera { zoom: 8, center: place + (Camera {}.center - place) / 8 }
}

// Drags the town until a gate's button is in the middle of a box. Each drag starts in a corner of
// the window, where there's no panel.
pub fn drag_into(tab: BrowserTab, button: Str, box: BoundingBox) {
  window = tab.bounding_box(css("canvas"))
  for _ in 0..4 {
    from = tab.bounding_box(button)
    dx = (box.x + box.width / 2 - from.x - 13).clamp(8 - window.width, window.width - 8)
    dy = (box.y + box.height / 2 - from.y - 13).clamp(8 - window.height, window.height - 8)
    (x, y) = (if dx < 0 { window.width - 4 } else { 4 }, if dy < 0 { window.height - 4 } else { 4 })
    tab.point_at(css("canvas"), x, y)
    tab.pointer_down()
    tab.point_at(css("canvas"), x + dx, y + dy)
    tab.pointer_up()
    if tab.bounding_box(button).overlaps(box) { break }
  }

  wait(250ms)
  expect tab.bounding_box(button).overlaps(box)
}
