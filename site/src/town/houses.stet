// Lines the streets with houses. They're tall near the square, and thin out into cottages.
import random { Rng }
import shading { Quad, Vec2, mix, smoothstep }
import ./land { Land, between, river_half_width, square_radius }
import ./plots { Plots, corners_of }
import ../rules/pieces { Meters, square }
import ./town { Town }

pub type Storeys = Int where 1 <= it <= 3

// No door is nearer than this to either end of its street, or to the bar in the middle of an alley.
const door_clearance = 5

// `facing` points out of the front door. That's `along` meters from the first end of its `street`,
// and `path_meters` to the side. Neighbors are those who have the same `nearer_corner`.
pub data House {
  at: Vec2,
  facing: Vec2,
  width: F32,
  depth: F32,
  storeys: Storeys,
  street: Size,
  along: Meters,
  path_meters: Meters,
  nearer_corner: Size,
}

pub fn House.door(self) -> Vec2 { @at + @facing * (@depth / 2) }

pub fn House.plot(self) -> Quad {
  Quad { center: @at, across: @facing.perpendicular() * (@width / 2), down: @facing * (@depth / 2) }
}

pub fn build_houses(town: Town, edit plots: Plots, edit rng: Rng) -> List<House> {
  var houses = List<House>()
  for index, street in town.streets {
    if street.a == square or town.gate_on(index)?.kind == :bridge { continue }
    is_alley = town.gate_on(index)?.kind == :alley
    for side in [F32(-1), 1] {
      var along = door_clearance
      while along <= street.meters - door_clearance {
        house = house_beside(town, index, along, side, edit rng)
        is_at_bar = is_alley and (along * 2 - street.meters).abs() < door_clearance * 2
        if is_at_bar or not is_buildable(house, town.land) or not plots.try_take(house.plot()) {
          along += 1
          continue
        }

        // On the outskirts, many plots are left as gardens.
        if between(edit rng, 0.7, 1.25) > town.land.remoteness(house.at) { houses.push(house) }
        along += house.width.to_int_clamped(1, 100)
      }
    }
  }

  houses
}

fn house_beside(town: Town, index: Size, along: Meters, side: F32, edit rng: Rng) -> House {
  street = town.streets[index]
  (from, to) = town.ends_of(street)
  heading = (to - from).normalize_or_zero()
  (curb, facing) = (from + heading * F32(along), heading.perpendicular() * side)
  grandeur = smoothstep(400, 40, curb.length())
  depth = between(edit rng, 5.2, 6.8) + grandeur

  // The town is seen from the south, so a house on that side stands back, or it would hide the
  // street.
  setback = (town.half_width_of(index) + 1.1 + max(-facing.y, 0) * mix(1, 2.4, grandeur)).ceil()
  House {
    at: curb - facing * (setback + depth / 2),
    facing,
    width: between(edit rng, 5.5, 9),
    depth,
    storeys: (between(edit rng, 0.7, 2) + grandeur * 1.5).to_int_clamped(1, 3),
    street: index,
    along,
    path_meters: setback.to_int_clamped(1, 1000),
    nearer_corner: if along * 2 < street.meters { street.a } else { street.b },
  }
}

fn is_buildable(house: House, land: Land) -> Bool {
  corners_of(house.plot()).all(
    at => at.length() > square_radius + 2 and land.south_of_river(at).abs() > river_half_width + 9
  )
}
