// The bars across a closed bridge or alley. They swing aside when it's opened.
import gpu
import graphics { RenderPass }
import shading { Quad, Rgba, Vec2, direction, fract, mix, rgb, smoothstep, vec2 }
import ../town/evening { Evening }
import ../town/land { distance_to_line }
import ./night { Night, shade, up }
import ./quads

const red_paint = rgb(0.9, 0.04, 0.03)
const white_paint = rgb(0.9, 0.85, 0.8)
const red_lamp = rgb(1, 0.05, 0.03)

// A closed bar reaches along `span` from its hinge. `shut` goes from 0 to 1 as it closes.
data Bar { gate: u32, hinge: Vec2, span: Vec2, shut: F32 }

pub type Barriers { bars: List<Bar> }

pub fn Barriers.new(evening: Evening) -> Barriers {
  var bars = List<Bar>()
  for index, gate in evening.town.gates {
    shut: F32 = if evening.is_open(gate) { 0 } else { 1 }
    for (hinge, tip) in evening.town.bars_across(evening.town.streets[gate.street], gate.kind) {
      bars.push(Bar { gate: u32(index), hinge, span: tip - hinge, shut })
    }
  }

  Barriers { bars }
}

pub fn Barriers.swing(edit self, evening: Evening, seconds: F32) {
  for edit bar in @bars {
    closing = if evening.is_open(evening.town.gates[bar.gate]) { -seconds } else { seconds }
    bar.shut = (bar.shut + closing * 1.5).clamp(0, 1)
  }
}

fn Bar.tip(self) -> Vec2 {
  @hinge + @span.rotate(direction(smoothstep(1, 0, @shut) * -1.57))
}

// Adds the light of the warning lamp on each closed bar.
pub fn Barriers.shine(self, edit pass: RenderPass) {
  quads.draw(
    edit pass,
    gpu.Buffer.of(@bars),
    :add,
    bar => Quad.square(bar.hinge.mix(bar.tip(), 0.5), 7),
    (spot, bar) => red_lamp.with_alpha(
      smoothstep(1, 0, spot.local.length()).powi(2) * bar.shut * 0.3
    ),
  )
}

pub fn Barriers.draw(self, edit pass: RenderPass, night: Night) {
  quads.draw(
    edit pass,
    gpu.Buffer.of(@bars),
    :alpha,
    bar => Quad.stroke(bar.hinge, bar.tip(), 1.5 + night.pixel),
    (spot, bar) => bar.color_at(spot.at, night),
  )
}

fn Bar.color_at(self, at: Vec2, night: Night) -> Rgba {
  (from, to) = (@hinge + up * 1.3, @tip() + up * 1.3)
  bar = night.coverage(max(0.3, night.pixel * 0.8 * @shut) - distance_to_line(at, from, to))
  posts =
    night.coverage(0.18 - min(distance_to_line(at, @hinge, from), distance_to_line(at, @tip(), to)))
  stripe = mix(0.25, smoothstep(0.45, 0.55, fract((at - from).length() * 0.55)), night.detail(1))
  paint = red_paint.mix(white_paint, stripe) * mix(0.15, 1, bar)
  (shade(paint, 1, night.lamplight.at(at)) + paint * (@shut * 0.8)).with_alpha(max(bar, posts))
}
