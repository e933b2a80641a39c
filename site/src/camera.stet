// Which part of the town the window shows.
import shading { Camera2d, Vec2, vec2 }
import extra/gestures { Motion }
import ./town/land { town_middle, town_reach }

pub const most_zoom: F32 = 16

// `window` is in CSS pixels. At a `zoom` of 1, the whole town just fits in it.
pub data Camera { window: Vec2 = vec2(960, 600), center: Vec2 = town_middle, zoom: F32 = 1 }

pub fn Camera.pixels_per_meter(self) -> F32 {
  fit = @window / (town_reach * 2.1)
  min(fit.x, fit.y) * @zoom
}

// The zoom at which people are easy to make out, whatever the size of the window.
pub fn Camera.close_up_zoom(self) -> F32 { (@zoom * 10 / @pixels_per_meter()).clamp(1, most_zoom) }

// In a tall window the whole town would be tiny, so the camera rests closer in.
pub fn Camera.resting_zoom(self) -> F32 { (@window.y / @window.x).clamp(1, 2.2) }

pub fn Camera.view(self) -> Camera2d {
  size = @window / @pixels_per_meter()
  Camera2d { top_left: @center - size / 2, size }
}

pub fn Camera.pixel_of(self, place: Vec2) -> Vec2 {
  (place - @center) * @pixels_per_meter() + @window / 2
}

pub fn Camera.place_under(self, pixel: Vec2) -> Vec2 {
  (pixel - @window / 2) / @pixels_per_meter() + @center
}

// What was under the fingers stays under them, unless that would lose sight of the town.
pub fn Camera.follow(edit self, motion: Motion) {
  pixel = vec2(F32(motion.x), F32(motion.y))
  held = @place_under(pixel - vec2(F32(motion.dx), F32(motion.dy)))
  @zoom = (@zoom * F32(motion.scale)).clamp(1, most_zoom)
  @look_at(@center + held - @place_under(pixel))
}

// Eases toward a place and a zoom, as a camera on a crane would.
pub fn Camera.glide_toward(edit self, place: Vec2, zoom: F32, seconds: F32) {
  @zoom *= (zoom / @zoom).pow(min(seconds * 0.9, 1))
  @look_at(@center.mix(place, min(seconds * 2.2, 1)))
}

// The further out the camera is, the nearer it keeps to the middle of town.
fn Camera.look_at(edit self, place: Vec2) {
  leeway = town_reach * (1.15 * (1 - 1 / @zoom))
  @center = place.max(town_middle - leeway).min(town_middle + leeway)
}
