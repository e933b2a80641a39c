// Whom the viewer picks, by a click on the town or by the keyboard.
import shading { Vec2 }
import ./camera { Camera }
import ./procession/companion { singer_near }
import ./procession/procession { Procession }
import ./scene/facets { Facet }
import ./town/evening { Evening }

// One of the household whose house is in sight there, if they're out, or else whoever is near.
// Those in the street are drawn behind the houses.
pub fn singer_at(
  pixel: Vec2,
  camera: Camera,
  facets: [Facet],
  evening: Evening,
  procession: Procession,
  clock: F32,
) -> Size? {
  place = camera.place_under(pixel)
  house = facets.last_where(facet => facet.covers(place, 1 / camera.pixels_per_meter()))?.house
  procession.singers.find_where(singer => singer.house == house)
    else singer_near(place, reach(24, camera), evening, procession, clock)
}

// The keys move the camera in long steps, so this reaches across the whole window.
pub fn singer_in_middle(
  camera: Camera,
  evening: Evening,
  procession: Procession,
  clock: F32,
) -> Size? {
  singer_near(camera.center, reach(camera.window.length() / 2, camera), evening, procession, clock)
}

// In meters.
fn reach(pixels: F32, camera: Camera) -> F32 { max(pixels / camera.pixels_per_meter(), 6) }
