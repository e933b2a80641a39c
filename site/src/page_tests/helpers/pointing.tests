// Works the page with a mouse or with fingers.
import shading { Vec2, vec2 }
import test_tabs { BoundingBox, BrowserTab, css, wait }
import ../../camera { Camera }

pub type Pointer = mouse | finger

// ## Where

// `x` and `y` are pixels from the top left corner of `target`. A test fails if it puts a pointer
// down there and something else is in the way.
pub data Point { target: Text, x: F64, y: F64 }

// A pixel of the window, whatever is there.
pub fn pixel(x: F64, y: F64) -> Point { Point { target: css("body"), x, y } }

pub fn middle_of(box: BoundingBox) -> Point { pixel(box.x + box.width / 2, box.y + box.height / 2) }

// The same pixel of the window, where no control may be in the way.
pub fn Point.on_town(self) -> Point { Point { ..self, target: css("canvas") } }

pub fn Point.moved(self, right: F64, down: F64) -> Point {
  Point { ..self, x: @x + right, y: @y + down }
}

// The points that are so many pixels to the left and right of one.
pub fn Point.each_side(self, reach: F64) -> [Point; 2] { [@moved(-reach, 0), @moved(reach, 0)] }

// Where a place in the town is drawn.
pub fn point_of(place: Vec2, camera: Camera = Camera {}) -> Point {
  at = camera.pixel_of(place)
  pixel(F64(at.x), F64(at.y)).on_town()
}

// So many meters east and north of the middle of the square, as the page opens.
pub fn east_north(east: F32, north: F32) -> Point { point_of(vec2(east, -north)) }

// ## What

pub fn move_mouse(tab: BrowserTab, to: Point) { tab.point_at(to.target, to.x, to.y) }

// A click or a tap.
pub fn press(tab: BrowserTab, at: Point, by: Pointer = :mouse) { drag(tab, at, [], by: by) }

pub fn drag(tab: BrowserTab, from: Point, stops: [Point], by: Pointer = :mouse) {
  match by {
    :mouse => {
      move_mouse(tab, from)
      tab.pointer_down()
      for stop in stops { move_mouse(tab, stop) }
      tab.pointer_up()
    }
    :finger => {
      tab.finger_down(from.target, from.x, from.y)
      for stop in stops { tab.finger_move(stop.target, stop.x, stop.y) }
      tab.finger_up()
    }
  }
}

// Two fingers land in turn, and then slide in turn. The second stays still if `to` has one point.
pub fn pinch(tab: BrowserTab, from: [Point; 2], to: [Point]) {
  for k, point in from {
    tab.finger_down(point.target, point.x, point.y, finger: k + 1)
  }

  for k, point in to {
    tab.finger_move(point.target, point.x, point.y, finger: k + 1)
  }

  for finger in 1..=2 { tab.finger_up(finger: finger) }
}

// Pinches a place to eight times its size, and returns what the camera should then be.
pub fn close_in(tab: BrowserTab, place: Vec2) -> Camera {
  pinch(tab, point_of(place).each_side(10), point_of(place).each_side(80))
  Camera { zoom: 8, center: place + (Camera {}.center - place) / 8 }
}

// Drags the town until a gate's button is in the middle of a box. Each drag starts in a corner of
// the window, where there's no panel.
pub fn drag_into(tab: BrowserTab, button: Str, box: BoundingBox) {
  window = tab.bounding_box(css("canvas"))
  for _ in 0..4 {
    from = tab.bounding_box(button)
    dx = (box.x + box.width / 2 - from.x - 13).clamp(8 - window.width, window.width - 8)
    dy = (box.y + box.height / 2 - from.y - 13).clamp(8 - window.height, window.height - 8)
    (x, y) = (if dx < 0 { window.width - 4 } else { 4 }, if dy < 0 { window.height - 4 } else { 4 })
    corner = pixel(x, y).on_town()
    drag(tab, corner, [corner.moved(dx, dy)])
    if tab.bounding_box(button).overlaps(box) { break }
  }

  wait(250ms)
  expect tab.bounding_box(button).overlaps(box)
}
