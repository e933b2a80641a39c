// A house wakes as its singers come in: its windows light one by one, and its chimney smokes.
import gpu
import graphics { RenderPass }
import shading { Quad, Vec2, fract, noise, saturate, sin, smoothstep, vec2, white }
import ../procession/procession { Procession, Span }
import ../town/evening { Evening }
import ./buildings { Building }
import ./night { Night, candlelight, shade, up }
import ./quads

// `warmth` grows from 0 to 1 as the household comes home.
pub data Hearth { door: Vec2, chimney: Vec2, homecoming: Span, warmth: F32 = 0 }

pub type Hearths { pub readonly all: gpu.Buffer<Hearth> }

pub fn Hearths.new(evening: Evening, procession: Procession) -> Hearths {
  all = List.filled_by(evening.houses.size, index => {
    house = evening.houses[index]
    chimney = Building.of(house, index).chimney()
    Hearth {
      door: house.door() + house.facing * 1.5,
      chimney: chimney.at + up * (chimney.base + chimney.top()),
      homecoming: procession.homecomings[index],
    }
  })

  Hearths { all: gpu.Buffer.of(all) }
}

// The town goes to sleep as the fresh snow falls.
pub fn Hearths.warm(edit self, clock: F32, fresh_snow: F32) {
  @all.each((_, edit hearth) => {
    span = hearth.homecoming
    share_home = saturate((clock - span.first) / (max(span.last - span.first, 0) + 1))
    hearth.warmth =
      smoothstep(0, 2, clock - span.first) * (0.3 + share_home * 0.7) * (1 - fresh_snow)
  })
}

// Adds the light that spills from each door.
pub fn Hearths.shine(self, edit pass: RenderPass) {
  quads.draw(
    edit pass,
    @all,
    :add,
    hearth => if hearth.warmth > 0 { Quad.square(hearth.door, 7) } else { none },
    (spot, hearth) => candlelight.with_alpha(
      smoothstep(1, 0, spot.local.length()).powi(2) * hearth.warmth * 0.3
    ),
  )
}

pub fn Hearths.draw_smoke(self, edit pass: RenderPass, night: Night) {
  quads.draw(
    edit pass,
    @all,
    :alpha,
    hearth => if hearth.warmth > 0 {
      Quad { center: hearth.chimney + vec2(2, -5), across: vec2(3, 0), down: vec2(-2, 5) }
    } else {
      none
    },
    (spot, hearth) => {
      (height, phase) = (0.5 - spot.local.y * 0.5, fract(hearth.chimney.x) * 99)
      sideways = spot.local.x + sin(height * 7 - night.time * 1.2 + phase) * height * 0.3
      billows = noise(vec2(sideways * 3 + phase, height * 6 - night.time * 0.9))
      density =
        smoothstep(0.08 + height * 0.6, 0, sideways.abs()) * (1 - height) * (0.25 + billows * 0.75)
      shade(white * 2.4, 1, night.lamplight.at(hearth.door) * 0.2)
        .with_alpha(density * hearth.warmth * 0.75)
    },
  )
}
