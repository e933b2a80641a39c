// The light of all the lanterns together, as a map of the town that every shader can read.
import graphics { Frame, RenderPass, Texture }
import shading { Camera2d, Rgb, Vec2, black, direction, sqrt, transparent, vec2 }
import ../town/land { town_middle }

const area = Camera2d { top_left: town_middle - vec2(512, 320), size: vec2(1024, 640) }
const columns = 512
const rows = 320

const halo_meters: F32 = 26
const halo_samples = 32

// Turning by this much each time spreads samples evenly around a point.
const golden_angle: F32 = 2.4

pub type Lamplight { map: Texture }

// `shine` adds each light to the map, which is then softened. Only a crowd has much of a halo.
pub fn Lamplight.gather(edit frame: Frame, shine: fn(edit RenderPass)) -> Lamplight {
  direct = frame.render_to_texture(columns, rows, transparent, (edit pass) => {
    pass.camera = area
    shine(edit pass)
  })

  map = frame.render_to_texture(columns, rows, transparent, (edit pass) => pass.fill(pixel => {
    var halo = black
    for k in 0..halo_samples {
      offset = direction(F32(k) * golden_angle) * (halo_meters * F32(k + 1) / F32(halo_samples))
      nearby = direct.sample(pixel.uv + offset / area.size).rgb()
      halo += nearby / sqrt(0.8 + nearby.r * 1.4)
    }

    compress(direct.sample(pixel.uv).rgb()) * 0.5 + halo * (0.75 / F32(halo_samples))
  }))

  Lamplight { map }
}

// One lantern has to show on the snow, and a thousand mustn't blind.
fn compress(light: Rgb) -> Rgb { light / sqrt(0.12 + max(light.r, 0) * 1.6) }

pub fn Lamplight.at(self, place: Vec2) -> Rgb {
  @map.sample((place - area.top_left) / area.size).rgb()
}
