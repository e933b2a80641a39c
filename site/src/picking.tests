import ./scene/buildings { Building }
import ./scene/firs
import ./scene/garland
import ./scene/night { up }
import ./scene/scenery { facets_of }
import ./town/land { between }

test "the nearest singer is one who stands there or lives there, and there's none in the forest" {
  evening = Evening(1, 25)
  procession = Procession.of(evening)
  singer = procession.singers[7000]
  clock = singer.departure + 60
  expect singer_near(singer.place(procession.legs, clock), 5, evening, procession, clock) == 7000

  on_house = singer_near(evening.houses[singer.house].at - vec2(0, 3), 5, evening, procession, 0)
  expect on_house.map(index => procession.singers[index].house) == singer.house
  expect singer_near(vec2(480, 280), 20, evening, procession, clock) is none
}

// ## A slow model of what the viewer sees, which takes the houses as solids

type Sight = house(Size) | no_house | unsure

// Goes up the line of sight through a place, and looks for the walls' inside or the roof.
fn is_in_sight(building: Building, place: Vec2) -> Bool {
  (length, width) = (building.along.length(), building.across.length())
  var was_under_roof = true
  for step in 0..600 {
    height = building.base + F32(step) * 0.03 - 1
    offset = place - up * height - building.at
    along = offset.dot(building.along).abs() / length
    across = offset.dot(building.across).abs() / width
    is_under_roof = height < building.top() + building.base - building.rise * across / width
    if is_under_roof and height > building.base and along < length and across < width {
      return true
    }

    is_within_eaves = along < length + width * 0.12 and across < width * 1.12
    if step > 0 and is_within_eaves and is_under_roof != was_under_roof { return true }
    was_under_roof = is_under_roof
  }

  false
}

// A fir's outline is ragged, so only its heart is sure to hide what's behind it.
fn sight_of_fir(fir: Facet, place: Vec2) -> Sight? {
  height = (place.y - fir.foot.y) / up.y / fir.size.y
  width = (place.x - fir.foot.x).abs() * 2 / fir.size.x
  if height < -0.05 or width > 1 - height { return none }
  if height > 0.1 and width < (1 - height) * 0.65 { :no_house } else { :unsure }
}

// Whatever stands farther south is in front, if that's by a meter or more.
fn sight_at(place: Vec2, evening: Evening, trees: [Facet]) -> Sight {
  var hits = trees.filter_map(fir => (fir.foot.y, try sight_of_fir(fir, place)))
  for index, house in evening.houses {
    if (house.at - place).length() > 16 { continue }
    building = Building.of(house, index)
    if is_in_sight(building, place) or is_in_sight(building.chimney(), place) {
      hits.push((house.at.y, :house(index)))
    }
  }

  in_front = hits.filter(hit => hits.all(other => other.0 < hit.0 + 1))
  match in_front {
    [] => :no_house
    [only] => only.1
    else => :unsure
  }
}

// It's unsure within a pixel of an edge.
fn clear_sight_at(place: Vec2, pixel: F32, evening: Evening, trees: [Facet]) -> Sight {
  sight = sight_at(place, evening, trees)
  steps = [vec2(1, 0), vec2(0, 1), vec2(-1, 0), vec2(0, -1)].map(step => step * max(pixel, 0.2))
  if steps.all(step => sight_at(place + step, evening, trees) == sight) { sight } else { :unsure }
}

test "a click on a house that's in sight picks its household, and any other picks whoever is near" (
  seed: u32,
) {
  set_time_limit(8m)
  var rng = random.new(seed)
  evening = Evening(seed, 0)
  (procession, facets) = (Procession.of(evening), facets_of(evening))
  trees = firs.plant(evening) + [firs.fir(Vec2.zero(), garland.fir_height, 0.5)]
  for _ in 0..40 {
    house = evening.houses[rng.below(evening.houses.size)]
    place = house.at + vec2(between(edit rng, -6, 6), between(edit rng, -10, 4))
    camera = Camera { center: house.at, zoom: F32(2).pow(between(edit rng, 0, 4)) }
    (pixel, clock) = (1 / camera.pixels_per_meter(), between(edit rng, 0, procession.end))
    picked = singer_at(camera.pixel_of(place), camera, facets, evening, procession, clock)
    match clear_sight_at(place, pixel, evening, trees) {
      :unsure => {}
      :house(index) if evening.households[index] > 0 => {
        expect picked.map(singer => Int(procession.singers[singer].house)) == index
      }
      else => {
        under = camera.place_under(camera.pixel_of(place))
        expect picked == singer_near(under, max(24 * pixel, 6), evening, procession, clock)
      }
    }
  }
}
