// Folds each house out of facets.
import shading { Quad, Rgb, Vec2, Vec3, random, rgb, vec2 }
import ../town/houses { House }
import ./facets { Facet, storey_height }
import ./night { moon_on, up }

const plasters: [Rgb; _] = [
  rgb(0.62, 0.16, 0.08),
  rgb(0.8, 0.48, 0.16),
  rgb(0.75, 0.62, 0.45),
  rgb(0.2, 0.33, 0.3),
  rgb(0.65, 0.3, 0.24),
  rgb(0.3, 0.17, 0.1),
]

const tiles = rgb(0.16, 0.07, 0.06)
const bricks = rgb(0.45, 0.13, 0.08)

// A box under a pitched roof. `along` and `across` reach from its middle to its walls, and the
// ridge runs along it. Its walls start `base` meters above the ground.
pub data Building {
  at: Vec2,
  along: Vec2,
  across: Vec2,
  height: F32,
  rise: F32,
  color: Rgb,
  seed: F32,
  door: Vec2 = Vec2.zero(),
  base: F32 = 0,
  house: u32? = none,
}

// Narrow houses turn their gables to the street.
pub fn Building.of(house: House, index: Size) -> Building {
  plot = house.plot()
  (along, across) = if house.width < 7.2 {
    (plot.down, plot.across)
  } else {
    (plot.across, plot.down)
  }

  seed = random(index)
  Building {
    at: house.at,
    along,
    across,
    height: F32(house.storeys) * storey_height + 0.2,
    rise: across.length() * (0.85 + seed * 0.4),
    color: plasters[index % plasters.size],
    seed,
    door: house.facing,
    house: u32(index),
  }
}

pub fn Building.top(self) -> F32 { @height + @rise }

// A chimney is a very small building, which stands on the ridge.
pub fn Building.chimney(self) -> Building {
  Building {
    at: @at + @along * (@seed - 0.5),
    along: @along.normalize_or_zero() * 0.45,
    across: @across.normalize_or_zero() * 0.35,
    base: @top() - 0.35,
    height: 1.5,
    rise: 0.1,
    color: bricks,
    seed: @seed,
    house: @house,
  }
}

// The facets that can be seen from the south, from back to front.
pub fn Building.facets(self) -> List<Facet> {
  (side, end) = (southward(@across), southward(@along))
  facets = [@roof(-side), @wall(side, @along, 0), @wall(end, @across, @rise), @roof(side)]
  facets.filter(facet => not facet.is_edge_on())
}

fn southward(offset: Vec2) -> Vec2 {
  if offset.y < 0 { -offset } else { offset }
}

fn Building.wall(self, outward: Vec2, sideways: Vec2, gable: F32) -> Facet {
  (foot, normal, height) = (@at + outward, outward.normalize_or_zero(), @height + gable)
  Facet {
    kind: :wall,
    quad: Quad {
      center: foot + up * (@base + height / 2),
      across: sideways,
      down: up * (-height / 2),
    },
    foot: foot + normal * 2,
    size: vec2(sideways.length() * 2, height),
    color: @color,
    moon: 0.3 + moon_on(Vec3.of(normal, 0)),
    seed: @seed + gable,
    gable,
    house: @house,
    has_door: normal.dot(@door) > 0.9,
  }
}

fn Building.roof(self, outward: Vec2) -> Facet {
  ridge = @at + up * (@base + @top())
  eaves = outward.length() * 0.12
  slope = (outward - up * @rise) * (1 + eaves / outward.length())
  across = @along * (1 + eaves / @along.length())
  normal = Vec3.of(outward.normalize_or_zero() * @rise, outward.length()).normalize_or_zero()
  Facet {
    kind: :roof,
    quad: Quad { center: ridge + slope / 2, across, down: slope / 2 },
    foot: @at + outward,
    size: vec2(across.length() * 2, vec2(outward.length(), @rise).length()),
    color: tiles,
    moon: 0.12 + moon_on(normal),
    seed: @seed,
    house: @house,
  }
}
