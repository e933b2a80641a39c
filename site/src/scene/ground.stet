// The snow, the streets and the river.
import gpu
import graphics { Fragment, RenderPass }
import shading { Quad, Rgb, Rgba, Vec2, black, mix, noise, rgb, rgba, sin, smoothstep, vec2 }
import ../town/land { Land, distance_to_line, river_half_width, square_radius }
import ../town/town { Town }
import ./night { Night, shade, snow }
import ./quads

const deep_water = rgb(0.002, 0.007, 0.022)
const slush = rgb(0.42, 0.42, 0.55)
const moon_gleam = rgb(0.42, 0.62, 0.92)
const afterglow = rgb(0.2, 0.065, 0.02)
const ice = rgb(0.36, 0.56, 0.68)

// What lies on the snow at one pixel, each from 0 to 1. These are drawn into a texture first, where
// shapes that overlap keep the greater value, so that they don't darken each other.
pub data Marks { street: F32 = 0, shadow: F32 = 0, trodden: F32 = 0, warmth: F32 = 0 }

pub fn Marks.of(texel: Rgba) -> Marks {
  Marks { street: texel.r, shadow: texel.g, trodden: texel.b, warmth: texel.a }
}

pub fn Marks.texel(self) -> Rgba { rgba(@street, @shadow, @trodden, @warmth) }

data Road { from: Vec2, to: Vec2, half_width: F32 }

pub type Ground { land: Land, roads: gpu.Buffer<Road> }

pub fn Ground.new(town: Town) -> Ground {
  roads = List.filled_by(town.streets.size, index => {
    (from, to) = town.ends_of(town.streets[index])
    Road { from, to, half_width: town.half_width_of(index) }
  })

  Ground { land: town.land, roads: gpu.Buffer.of(roads) }
}

pub fn Ground.mark_streets(self, edit pass: RenderPass) {
  quads.draw(
    edit pass,
    @roads,
    :max,
    road => Quad.stroke(road.from, road.to, road.half_width + 1),
    (spot, road) => {
      inside = road.half_width - distance_to_line(spot.at, road.from, road.to)
      Marks { street: smoothstep(-1, 1, inside) }.texel()
    },
  )
}

pub fn Ground.draw(self, edit pass: RenderPass, marks: graphics.Texture, night: Night) {
  land = @land
  pass.fill(pixel => {
    at = pixel.position_2d()
    from_shore = river_half_width - land.south_of_river(at).abs() + noise(at * 0.13) * 2 - 1
    bank = snow_at(at, Marks.of(pixel.sample(marks, pixel.uv)), night)
    if from_shore < -3 { return bank }

    (bank * mix(1, 0.7, smoothstep(-3, 0, from_shore))).mix(
      river_at(at, from_shore, night),
      night.coverage(from_shore),
    )
  })
}

pub fn snow_at(at: Vec2, marks: Marks, night: Night) -> Rgb {
  paved = max(marks.street, smoothstep(square_radius + 9, square_radius + 3, at.length()))

  // Hummocks are lit on the side that faces the moon, and streets have been swept flat.
  slope = hummock_height(at) - hummock_height(at - vec2(1.2, 0.5))
  moon = (1 + slope * mix(1.5, 0.3, paved)) * (1 - marks.shadow * 0.72)

  // The sweeping has left a ridge along each side. Close up, it has a crisp edge, and the cobbles
  // show through beside it.
  ridge = paved * (1 - paved) * 4
  edge = smoothstep(0.5, 0.7, paved + (noise(at * 1.3) - 0.5) * 0.25 * ridge)
  cobbles = mix(0.5, noise(at.rotate(vec2(1.5, 1.2))), night.detail(0.3))
  close_up = mix(1 + ridge * 0.2, 0.48 + cobbles * 0.2 - ridge * 0.24, edge)
  brightness = mix(1 - paved * 0.2 + ridge * 0.12, close_up, night.detail(0.8))
  surface = (snow * brightness).mix(slush, marks.trodden)

  // Trodden snow is glazed. It holds the lanterns' warmth for a while, and then catches the moon.
  lamps = night.lamplight.at(at)
  gleam = moon_gleam * max(marks.trodden - marks.warmth, 0) + afterglow * marks.warmth
  shade(surface * (1 + glitter(at, night)), moon, lamps) + gleam
}

// Close up, the snow has a grain, and here and there a crystal catches the light.
fn glitter(at: Vec2, night: Night) -> F32 {
  grain = noise(at.rotate(vec2(3.3, 2.1)))
  crystal =
    smoothstep(0.8, 0.95, grain * noise(at.rotate(vec2(2, -6.1)) + vec2(night.time * 0.2, 0)))
  ((grain - 0.5) * 0.07 + crystal * 2.5) * night.detail(0.3)
}

fn hummock_height(at: Vec2) -> F32 {
  noise(at * vec2(0.03, 0.05)) * 1.4 + noise(at.rotate(vec2(0.12, 0.09))) * 0.3
}

// Ice has grown out from both banks, and the water still runs between.
fn river_at(at: Vec2, from_shore: F32, night: Night) -> Rgb {
  ripples = noise(at * vec2(0.22, 1.1) - vec2(night.time * 0.4, sin(at.x * 0.1)))
    * noise(at * vec2(0.1, 0.3) - vec2(night.time * 0.25, 0))
  lamps = night.lamplight.at(at)
  reflected = night.lamplight.at(at - vec2(0, 4 + ripples * 14)) * (ripples * 2.2)
  water = deep_water + shade(ice, 1, black) * (0.08 + ripples * ripples * 0.55) + reflected
  ice_width = 0.5 + noise(at * 0.06) * 5 + noise(at * 0.4) * 1.2
  frost = ice.mix(snow * 0.8, smoothstep(ice_width, 0, from_shore) * noise(at * 0.3))
  water.mix(shade(frost, 0.7, lamps), night.coverage(ice_width - from_shore))
}
