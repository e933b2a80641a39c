// The firs in the gardens, and the forest round the town.
import random
import shading { Quad, Rgba, Vec2, abs, fract, mix, noise, rgb, smoothstep, vec2 }
import ../town/evening { Evening }
import ../town/land { between, river_half_width, square_radius, town_middle, town_reach }
import ./facets { Facet }
import ./night { Night, detail_at, shade, snow, up }

const needles = rgb(0.03, 0.13, 0.1)

pub fn plant(evening: Evening) -> List<Facet> {
  var rng = random.new(evening.houses.size), plots = copy evening.plots, firs = List<Facet>()
  land = evening.town.land
  for _ in 0..30_000 {
    reach = vec2(between(edit rng, -1, 1), between(edit rng, -1, 1))
    at = town_middle + town_reach * reach * 1.75
    thickness = mix(0.3, 0.9, smoothstep(0.85, 1.15, land.remoteness(at))) * noise(at * 0.02) * 1.5
    if reach.length() > 1 or between(edit rng, 0, 1) > thickness { continue }
    if land.south_of_river(at).abs() < river_half_width + 5 or at.length() < square_radius + 8 {
      continue
    }

    height = between(edit rng, 10, 19)
    if plots.try_take(Quad.square(at + up * 3, 2.2)) {
      firs.push(fir(at, height, between(edit rng, 0, 1)))
    }
  }

  firs
}

pub fn fir(foot: Vec2, height: F32, seed: F32) -> Facet {
  size = vec2(height * 0.46, height)
  quad = Quad {
    center: foot + up * (height / 2),
    across: vec2(size.x / 2, 0),
    down: up * (-height / 2),
  }

  Facet { kind: :fir, quad, foot, size, color: needles, moon: 1, seed }
}

// A place that's `inside` meters within a fir's outline, and a share of the way up its `tier`.
pub data Bough { tier: F32, half_width: F32, inside: F32 }

// `at` runs from -0.5 to 0.5 across the tree, and from 0 to 1 up it. Each tier of branches droops
// toward its tips.
pub fn bough_at(at: Vec2, fir: Facet, pixel: F32) -> Bough {
  (height, seed) = (fir.size.y, fir.seed)
  ragged = (noise(vec2(at.x * 16 + seed * 99, at.y * 5)) - 0.5) * detail_at(height * 0.05, pixel)
  tier = fract((at.y - at.x * at.x * 0.4) * (3.6 + height * 0.09) + ragged * 0.45)
  half_width = (1 - at.y) * 0.5 * (1 - tier * 0.3)
  inside =
    min((half_width - abs(at.x)) * 0.46, (at.y - at.x * at.x * 0.3 + ragged * 0.03) * 0.6) * height
  Bough { tier, half_width, inside }
}

// Each tier carries snow on top.
pub fn color_at(at: Vec2, fir: Facet, night: Night) -> Rgba {
  Bough { tier, half_width, inside } = bough_at(at, fir, night.pixel)
  roundness = at.x / max(half_width, 0.01)
  laden = mix(0.3, smoothstep(0.42, 0.58, tier - roundness * 0.14), night.detail(fir.size.y * 0.17))
  shade(
    needles.mix(snow, laden * 0.8),
    0.6 - roundness * 0.5,
    night.lamplight.at(fir.foot) * (0.5 - at.y * 0.45),
  ).with_alpha(night.coverage(inside))
}
