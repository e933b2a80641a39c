// The tool that lays drifts, and the street that it's aimed at.
import shading { Vec2 }
import ./tonight
import ./viewpoint

pub var is_in_hand = false

// The pixel of the town that the pointer is over.
var pointer: Vec2? = none

pub live marked_street = if @is_in_hand and @pointer is some(pixel) {
  street_under(pixel)
} else {
  none
}

pub fn toggle() { @is_in_hand = not @is_in_hand }

pub fn put_away() { @is_in_hand = false }

pub fn point_at(pixel: Vec2?) { @pointer = pixel }

pub fn use_at(pixel: Vec2) {
  if street_under(pixel) is some(street) { tonight.toggle_drift(street) }
}

// The tool needn't be in hand for this.
pub fn use_in_middle() {
  tonight.toggle_drift(tonight.evening.town.street_nearest(viewpoint.camera.center))
}

// From far off a street is narrow, so a near miss counts.
fn street_under(pixel: Vec2) -> Size? {
  camera = viewpoint.camera
  tonight.evening.town.street_within(12 / camera.pixels_per_meter(), camera.place_under(pixel))
}
