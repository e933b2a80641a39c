// The falling snow. It has no state, since the time alone says where each flake is.
import gpu
import graphics { RenderPass }
import shading { Quad, Vec2, fract, mix, random, sin, smoothstep, vec2, white }
import ./night { Night, shade }
import ./quads

const flake_count = 7000
const share_in_a_lull: F32 = 0.16

// `start` is a place in the window, from (0, 0) to (1, 1). A flake only falls when the snow is
// heavier than its `reluctance`.
data Flake { start: Vec2, nearness: F32, reluctance: F32 }

pub type Snowfall { flakes: gpu.Buffer<Flake> }

pub fn Snowfall.new() -> Snowfall {
  flakes = List.filled_by(flake_count, k => Flake {
    start: vec2(random(k * 3), random(k * 3 + 1)),
    nearness: random(k * 3 + 2).powi(4),
    reluctance: F32(k) / F32(flake_count),
  })

  Snowfall { flakes: gpu.Buffer.of(flakes) }
}

// `flurry` goes from 0 in a lull to 1 when it's snowing hardest.
pub fn Snowfall.draw(self, edit pass: RenderPass, flurry: F32, night: Night) {
  (view, heaviness) = (pass.camera, mix(share_in_a_lull, 1, flurry))
  quads.draw(
    edit pass,
    @flakes,
    :alpha,
    flake => if flake.reluctance < heaviness {
      radius = view.size.length() * mix(0.0006, 0.0026, flake.nearness) + night.pixel * 0.5
      Quad.square(view.top_left + flake.place(night.time) * view.size, radius)
    } else {
      none
    },
    (spot, flake) => {
      opacity =
        smoothstep(1, 0.2, spot.local.length()) * smoothstep(0, 0.05, heaviness - flake.reluctance)
      shade(white * 5, 1, night.lamplight.at(spot.at) * 0.5)
        .with_alpha(opacity * mix(0.55, 0.3, flake.nearness))
    },
  )
}

// Nearer flakes pass faster. One that leaves by an edge comes back at the opposite one.
fn Flake.place(self, time: F32) -> Vec2 {
  speed = mix(0.025, 0.09, @nearness)
  sway = sin(time * 0.8 + @start.y * 700) * 0.12 + sin(time * 0.21 + @start.y * 4) * 0.6
  (@start + vec2(time * 0.3 + sway, time) * speed).map(fract)
}
