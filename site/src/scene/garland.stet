// The string of lights that winds up the great fir in the square, and the star on top.
import gpu
import graphics { RenderPass }
import shading { Quad, Rgb, Vec2, abs, cos, rgb, sin, smoothstep, sqrt, vec2 }
import ./night { Night, candlelight, up }
import ./quads

pub const fir_height: F32 = 44

const bulb_count = 150
const bulb_colors: [Rgb; 4] = [candlelight, rgb(1, 0.08, 0.05), rgb(1, 0.8, 0.5), rgb(0.15, 0.6, 1)]

// A bulb is a star with no `rays`.
data Bulb { at: Vec2, color: Rgb, radius: F32, rays: F32 = 0 }

pub type Garland { bulbs: gpu.Buffer<Bulb> }

pub fn Garland.new() -> Garland {
  var bulbs = List<Bulb>()
  for k in 1..bulb_count {
    from_top = sqrt(F32(k) / F32(bulb_count)) * 0.92
    (angle, reach) = (from_top * 46, from_top * fir_height * 0.19)
    if sin(angle) < -0.2 { continue }
    at = up * (fir_height * (1 - from_top)) + vec2(cos(angle), sin(angle) * 0.2) * reach
    bulbs.push(Bulb { at, color: bulb_colors[k % 4], radius: 0.55 })
  }

  bulbs.push(Bulb { at: up * fir_height, color: rgb(1, 0.75, 0.35), radius: 4.5, rays: 1 })
  Garland { bulbs: gpu.Buffer.of(bulbs) }
}

// Adds the pool of light at the foot of the fir.
pub fn Garland.shine(self, edit pass: RenderPass) {
  quads.draw(
    edit pass,
    @bulbs,
    :add,
    bulb => if bulb.rays > 0 { Quad.square(Vec2.zero(), 24) } else { none },
    (spot, _) => candlelight.with_alpha(smoothstep(1, 0, spot.local.length()).powi(2) * 0.35),
  )
}

pub fn Garland.draw(self, edit pass: RenderPass, night: Night) {
  quads.draw(
    edit pass,
    @bulbs,
    :add,
    bulb => Quad.square(bulb.at, max(bulb.radius, night.pixel * 1.2)),
    (spot, bulb) => {
      fade = smoothstep(1, 0, spot.local.length())
      rays = smoothstep(0.03, 0, abs(spot.local.x * spot.local.y)) * fade
      twinkle = 3 + sin(night.time * 2 + bulb.at.x * 5) * 1.5
      (bulb.color * twinkle).with_alpha(fade.powi(2) * (1 - bulb.rays * 0.85) + rays * bulb.rays)
    },
  )
}
