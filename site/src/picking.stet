// Whom the viewer picks, by a click on the town or by the keyboard.
import shading { Vec2 }
import ./camera { Camera }
import ./procession/companion { singer_near }
import ./procession/procession { Procession }
import ./town/evening { Evening }

pub fn singer_at(
  pixel: Vec2,
  camera: Camera,
  evening: Evening,
  procession: Procession,
  clock: F32,
) -> Size? {
  singer_near(camera.place_under(pixel), reach(24, camera), evening, procession, clock)
}

// The keys move the camera in long steps, so this reaches across the whole window.
pub fn singer_in_middle(
  camera: Camera,
  evening: Evening,
  procession: Procession,
  clock: F32,
) -> Size? {
  singer_near(camera.center, reach(camera.window.length() / 2, camera), evening, procession, clock)
}

// In meters.
fn reach(pixels: F32, camera: Camera) -> F32 { max(pixels / camera.pixels_per_meter(), 6) }
