// Points out the viewer's companion: a ring round them, a line along their route, and dots along
// the shortest way that they could have taken.
import gpu
import graphics { RenderPass }
import shading { Quad, Rgba, Vec2, abs, mix, rgb, smoothstep, vec2 }
import ../procession/companion { Companion }
import ../town/land { distance_to_line }
import ./night { Night }
import ./quads

const route_color = rgb(0.05, 1.6, 0.9)
const shortest_color = rgb(2.5, 2.5, 2.5)

// A line is drawn at a distance of `ring` from its middle, so that one of no length makes a circle.
data Line { from: Vec2, to: Vec2, color: Rgba, half_width: F32, ring: F32 = 0 }

// `pen` is a CSS pixel, in meters, so the lines are as thick at any zoom.
pub fn draw(edit pass: RenderPass, companion: Companion, at: Vec2, pen: F32, night: Night) {
  // Close up, the lines grow faint, so that they don't hide the people.
  opacity = mix(0.07, 1, smoothstep(0.1, 0.35, pen))
  var lines = List<Line>()
  for k in 1..companion.route.size {
    lines.push(Line {
      from: companion.route[k - 1],
      to: companion.route[k],
      color: route_color.with_alpha(opacity),
      half_width: pen,
    })
  }

  for k in 1..companion.shortest_route.size {
    (from, to) = (companion.shortest_route[k - 1], companion.shortest_route[k])
    dots = ((to - from).length() / (pen * 9)).to_int_clamped(1, 100)
    for dot in 0..dots {
      lines.push(
        circle(from.mix(to, F32(dot) / F32(dots)), 0, pen * 1.5, shortest_color.with_alpha(opacity))
      )
    }
  }

  lines.push(circle(companion.route[0], 0, pen * 4, route_color.opaque()))
  lines.push(circle(at - vec2(0, 0.7), max(pen * 8, 1.4), pen * 1.2, route_color.opaque()))
  quads.draw(
    edit pass,
    gpu.Buffer.of(lines),
    :alpha,
    line => Quad.stroke(line.from, line.to, line.ring + line.half_width + night.pixel),
    (spot, line) => {
      distance = abs(distance_to_line(spot.at, line.from, line.to) - line.ring)
      line.color.rgb().with_alpha(line.color.a * night.coverage(line.half_width - distance))
    },
  )
}

// The two ends are a hair apart, since a line has to have a direction.
fn circle(center: Vec2, ring: F32, half_width: F32, color: Rgba) -> Line {
  Line { from: center, to: center + vec2(0.01, 0), color, half_width, ring }
}
