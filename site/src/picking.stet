// Whom the viewer picks: by a click on the town, by the middle of the window, or by chance.
import random
import shading { Vec2, vec2 }
import ./camera { Camera }
import ./procession/procession { Procession }
import ./scene/facets { Facet }
import ./town/evening { Evening }
import ./town/houses { House }

// One of the household whose house is in sight there, if they're out, or else whoever is near.
// Those in the street are drawn behind the houses.
pub fn singer_at(
  pixel: Vec2,
  camera: Camera,
  facets: [Facet],
  evening: Evening,
  procession: Procession,
  clock: F32,
) -> Size? {
  place = camera.place_under(pixel)
  house = facets.last_where(facet => facet.covers(place, 1 / camera.pixels_per_meter()))?.house
  procession.singers.find_where(singer => singer.house == house)
    else singer_near(place, reach(24, camera), evening, procession, clock)
}

// The keys move the camera in long steps, so this reaches across the whole window.
pub fn singer_in_middle(
  camera: Camera,
  evening: Evening,
  procession: Procession,
  clock: F32,
) -> Size? {
  singer_near(camera.center, reach(camera.window.length() / 2, camera), evening, procession, clock)
}

// Of a handful of singers, the one who will be out the longest.
pub fn singer_with_far_to_go(procession: Procession, seed: Int) -> Size {
  var rng = random.new(seed)
  candidates = List.filled_by(12, _ => rng.below(procession.singers.size))
  candidates.max_by(index => procession.singers[index].arrival.to_int_clamped())
    else panic("there are twelve")
}

// In meters.
fn reach(pixels: F32, camera: Camera) -> F32 { max(pixels / camera.pixels_per_meter(), 6) }

// The singer who is nearest to a place, or whose house is, if either is within reach of it.
fn singer_near(
  place: Vec2,
  reach: F32,
  evening: Evening,
  procession: Procession,
  clock: F32,
) -> Size? {
  var nearest: Size? = none, least = reach
  for index, singer in procession.singers {
    to_house = (drawn_middle(evening.houses[singer.house]) - place).length()
    distance = min(to_house, (singer.place(procession.legs, clock) - place).length())
    if distance < least { (nearest, least) = (index, distance) }
  }

  nearest
}

// A house's walls and roof are drawn up the picture from its plot, so what the viewer takes for its
// middle is about 3 m north of where it stands.
fn drawn_middle(house: House) -> Vec2 { house.at - vec2(0, 3) }
