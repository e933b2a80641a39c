// The stone bridges. Their decks are snow like any other street, so they take footprints too.
import gpu
import graphics { Fragment, RenderPass, Texture }
import shading { Quad, Rgba, Vec2, abs, fract, rgb, smoothstep }
import ../town/land { river_half_width }
import ../town/town { Town, bridge_half_width }
import ./ground { Marks, snow_at }
import ./night { Night, shade, snow }

const half_length: F32 = river_half_width + 3
const half_width: F32 = bridge_half_width
const stone = rgb(0.3, 0.24, 0.24)

// `heading` runs along the bridge, in such a way that its perpendicular points east.
data Bridge { middle: Vec2, heading: Vec2 }

pub type Bridges { all: gpu.Buffer<Bridge> }

pub fn Bridges.new(town: Town) -> Bridges {
  all = town.gates.filter(gate => gate.kind == :bridge).map(gate => {
    (from, to) = town.ends_of(town.streets[gate.street])
    heading = (to - from).normalize_or_zero()
    Bridge {
      middle: from.mix(to, 0.5),
      heading: if heading.perpendicular().x > 0 { heading } else { -heading },
    }
  })

  Bridges { all: gpu.Buffer.of(all) }
}

pub fn Bridges.draw(self, edit pass: RenderPass, marks: Texture, night: Night) {
  pass.draw_quads(
    @all,
    :alpha,
    bridge => Quad {
      center: bridge.middle,
      across: bridge.heading.perpendicular() * (half_width + 6),
      down: bridge.heading * (half_length + 1),
    },
    (pixel, bridge) => bridge.color_at(
      pixel,
      Marks.of(marks.load(pixel.column(), pixel.row())),
      night,
    ),
  )
}

fn Bridge.color_at(self, pixel: Fragment, marks: Marks, night: Night) -> Rgba {
  at = pixel.position_2d()
  (east, along) = ((at - @middle).dot(@heading.perpendicular()), (at - @middle).dot(@heading))

  // The parapets bulge out over the piers, and flare at each end.
  pier = max(1.1 - abs(abs(along) - 5.5) * 0.7, 0)
  edge = half_width + pier + smoothstep(half_length - 4, half_length, abs(along)) * 0.9
  inside = edge - abs(east)
  coping = stone.mix(
    snow * 1.3,
    night.coverage(0.3 - abs(inside - 0.6)) * smoothstep(0, 0.15, fract(along * 0.6)),
  )
  parapet = shade(coping, 1, night.lamplight.at(at))
  deck = parapet.mix(snow_at(at, Marks { ..marks, street: 1 }, night), night.coverage(inside - 1.2))

  // Its shadow lies on the ice and the water to the east.
  arch = 4.5 * (1 - (along / half_length).powi(2))
  shadow = smoothstep(0.6, -0.6, east - half_width - arch) * smoothstep(-1, 1, east) * 0.55
  coverage = night.coverage(inside)
  (deck * coverage).with_alpha(max(coverage, shadow) * night.coverage(half_length - abs(along)))
}
