// Which part of the town the window shows.
import shading { Camera2d, Vec2, vec2 }
import ./town/land { town_middle, town_reach }

// `window` is in CSS pixels. At a `zoom` of 1, the whole town just fits in it.
pub data Camera { window: Vec2 = vec2(960, 600), center: Vec2 = town_middle, zoom: F32 = 1 }

pub fn Camera.pixels_per_meter(self) -> F32 {
  fit = @window / (town_reach * 2.1)
  min(fit.x, fit.y) * @zoom
}

pub fn Camera.view(self) -> Camera2d {
  size = @window / @pixels_per_meter()
  Camera2d { top_left: @center - size / 2, size }
}

pub fn Camera.pixel_of(self, place: Vec2) -> Vec2 {
  (place - @center) * @pixels_per_meter() + @window / 2
}
