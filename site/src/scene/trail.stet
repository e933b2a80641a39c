// The tree that the footprints leave in the snow. It's as wide as the crowd that has come by so
// far.
import gpu
import graphics { RenderPass }
import shading { Quad, Vec2, abs, floor, fract, mix, noise, saturate, sin, smoothstep, vec2 }
import ../procession/legs { Leg, person_width }
import ../procession/procession { Procession, Span }
import ../town/land { distance_to_line }
import ./ground { Marks }
import ./night { Night }
import ./quads

// The room that one footprint takes, along the way and across it.
const print_cell = vec2(0.8, 0.28)

// A straight piece of a leg. `start` and `end` are in meters from the square.
data Piece {
  from: Vec2,
  to: Vec2,
  start: F32,
  end: F32,
  start_width: F32,
  end_width: F32,
  departures: Span,
}

pub type Trail { pieces: gpu.Buffer<Piece> }

pub fn Trail.new(procession: Procession) -> Trail {
  var pieces = List<Piece>()
  for section in procession.sections {
    leg = procession.legs[section.leg]
    (from, to) = (leg.share_at(section.from), leg.share_at(section.to))
    count = ((to - from) * (leg.meters / 3).clamp(6, 14)).ceil().to_int_clamped(1, 14)
    share = (to - from) / F32(count)
    for k in 0..count {
      pieces.push(
        piece_of(leg, from + share * F32(k), from + share * F32(k + 1), section.departures)
      )
    }
  }

  Trail { pieces: gpu.Buffer.of(pieces) }
}

// People wander a little beyond the outermost lanes.
fn piece_of(leg: Leg, from: F32, to: F32, departures: Span) -> Piece {
  Piece {
    from: leg.curve.point(from),
    to: leg.curve.point(to),
    start: leg.start + leg.meters * from,
    end: leg.start + leg.meters * to,
    start_width: leg.width_at(from) * 1.15,
    end_width: leg.width_at(to) * 1.15,
    departures,
  }
}

pub fn Trail.mark(self, edit pass: RenderPass, clock: F32, strength: F32, night: Night) {
  quads.draw(
    edit pass,
    @pieces,
    :max,
    piece => if clock > piece.departures.first + piece.start {
      Quad.stroke(
        piece.from,
        piece.to,
        max(piece.start_width, piece.end_width) / 2 + 0.6 + night.pixel,
      )
    } else {
      none
    },
    (spot, piece) => piece.marks_at(spot.at, clock, night).texel() * strength,
  )
}

// A faint line along all of the routes, with pulses that run out from the square.
pub fn Trail.mark_way_ahead(self, edit pass: RenderPass, strength: F32, night: Night) {
  quads.draw(
    edit pass,
    @pieces,
    :max,
    piece => Quad.stroke(piece.from, piece.to, 1.5 + night.pixel),
    (spot, piece) => {
      inside = 0.2 + piece.end_width * 0.1 - distance_to_line(spot.at, piece.from, piece.to)
      pulse = 0.4 + sin(piece.start * 0.12 - night.time * 5) * 0.15
      Marks { trodden: night.coverage(inside) * pulse * strength }.texel()
    },
  )
}

fn Piece.marks_at(self, at: Vec2, clock: F32, night: Night) -> Marks {
  span = @to - @from
  beyond = (at - @from).dot(span) / span.length_squared()
  t = saturate(beyond)
  (meters, distance) = (mix(@start, @end, t), (at - @from.mix(@to, t)).length())

  // This is when a singer would have had to leave to be here now.
  departure = clock - meters
  passed = saturate((departure - @departures.first) / (@departures.last - @departures.first + 1))
  width = mix(@start_width, @end_width, t) * passed.pow(0.33) + person_width
  reached = smoothstep(0, 1, departure - @departures.first)

  // From far off the prints blur into a band, which is kept wide enough to see.
  band = night.coverage(max(width, night.pixel * 0.8) / 2 - distance)
  across = span.normalize_or_zero().cross(at - @from)
  prints = footprints(vec2(meters, across), width, night) * (if t == beyond { F32(1) } else { 0 })
  packed = smoothstep(0.1, 1.2, width / 2 - distance)
  streaks = noise(vec2(mix(@start, @end, beyond) * 0.3, across * 1.3))
  ruts = mix(noise(at * 0.8), streaks, night.detail(1) * 0.6)
  trodden = mix(
    band * (0.3 + ruts * 0.7),
    max(prints * 0.9, packed * (0.1 + ruts * 0.35)),
    night.detail(0.4),
  ) * reached

  Marks { trodden, warmth: trodden * smoothstep(40, -25, departure - @departures.last) }
}

// Left and right feet take turns, in rows across the trail. `at` is in meters along it and across
// it.
fn footprints(at: Vec2, width: F32, night: Night) -> F32 {
  row = floor(at.y / print_cell.y)
  along = at.x / print_cell.x + row * 0.5
  luck = noise(vec2(floor(along), row) * 3)
  crowding = smoothstep(0.7, 2, width)
  offset = vec2(
    fract(along) - 0.5 + (luck - 0.5) * 0.5 * crowding,
    fract(at.y / print_cell.y) - 0.5,
  ) * print_cell
  is_on_trail = abs(row + 0.5) * print_cell.y < width / 2 + (luck - 0.5) * crowding * 0.6
  sole = (1 - (offset / vec2(0.2, 0.095)).length()) * 0.095
  if is_on_trail { night.coverage(sole) } else { 0 }
}
