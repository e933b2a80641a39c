// While the viewer is laying drifts, every street is traced, and the one under the pointer is lit.
import gpu
import graphics { RenderPass }
import shading { Quad, Rgba, Vec2, mix, rgb, smoothstep }
import ../rules/pieces { square }
import ../town/land { distance_to_line }
import ../town/town { Town }
import ./night { Night }
import ./quads

const traced_color = rgb(0.5, 0.4, 1.4)
const marked_color = rgb(0.9, 2.2, 0.25)

data Band { from: Vec2, to: Vec2, half_width: F32, color: Rgba }

// `pen` is a CSS pixel, in meters. Close up, the streets are plain enough, so this grows fainter.
pub fn draw(edit pass: RenderPass, town: Town, marked: Size?, pen: F32, night: Night) {
  opacity = mix(0.3, 1, smoothstep(0.1, 0.5, pen))
  var bands = List<Band>()
  for street in town.streets {
    if street.a == square { continue }
    (from, to) = town.ends_of(street)
    bands.push(Band { from, to, half_width: pen, color: traced_color.with_alpha(opacity * 0.7) })
  }

  if marked is some(index) {
    (from, to) = town.ends_of(town.streets[index])
    half_width = max(town.half_width_of(index) - 1, pen * 3)
    bands.push(Band { from, to, half_width, color: marked_color.with_alpha(opacity * 0.6) })
  }

  quads.draw(
    edit pass,
    gpu.Buffer.of(bands),
    :alpha,
    band => Quad.stroke(band.from, band.to, band.half_width + night.pixel),
    (spot, band) => {
      inside = band.half_width - distance_to_line(spot.at, band.from, band.to)
      band.color.rgb().with_alpha(band.color.a * night.coverage(inside))
    },
  )
}
