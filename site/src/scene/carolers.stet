// The singers and their lanterns. They're moved on the GPU, to wherever the clock puts them.
import gpu
import graphics { RenderPass }
import math { tau }
import shading { Quad, Rgb, Rgba, Vec2, abs, black, fract, mix, rgb, sin, smoothstep, vec2 }
import ../procession/legs { Leg }
import ../procession/procession { Procession, Singer }
import ../town/crowd { singer_count }
import ./night { Night, candlelight, shade, up }
import ./quads { Spot }

// Each side of town has its own color of lantern, so a stream can be seen to sort itself out.
const glasses: [Rgb; 7] = [
  rgb(1, 0.42, 0.06),
  rgb(1, 0.13, 0.04),
  rgb(1, 0.6, 0.22),
  rgb(1, 0.14, 0.2),
  rgb(1, 0.3, 0.03),
  rgb(0.9, 0.72, 0.5),
  rgb(1, 0.42, 0.06),
]

const coats: [Rgb; 4] = [
  rgb(0.3, 0.03, 0.03), rgb(0.03, 0.1, 0.07), rgb(0.04, 0.05, 0.16), rgb(0.13, 0.07, 0.03),
]

const skin = rgb(0.8, 0.48, 0.33)

// `presence` falls to 0 as a singer goes indoors, and `stride` swings from -1 to 1 as they walk.
// When the routes change, a lantern flies to its new place from `takeoff_offset` away, and is
// `aloft` until it's nearly there.
data Caroler {
  at: Vec2,
  light: Rgb = black,
  presence: F32 = 0,
  stride: F32 = 0,
  whim: F32 = 0,
  takeoff_offset: Vec2 = Vec2.zero(),
  former_presence: F32 = 0,
  aloft: F32 = 0,
}

// `flown` goes from 0 to 1 in the course of a flight.
pub type Carolers {
  all: gpu.Buffer<Caroler>,
  singers: gpu.Buffer<Singer>,
  legs: gpu.Buffer<Leg>,
  flown: F32 = 1,
  flight_seconds: F32 = 1,
}

pub fn Carolers.new(procession: Procession) -> Carolers {
  Carolers {
    all: gpu.Buffer.filled_by(singer_count, _ => Caroler { at: Vec2.zero() }),
    singers: gpu.Buffer.of(procession.singers),
    legs: gpu.Buffer.of(procession.legs),
  }
}

pub fn Carolers.fly_to(edit self, procession: Procession, seconds: F32) {
  (@singers, @legs) = (gpu.Buffer.of(procession.singers), gpu.Buffer.of(procession.legs))
  (@flown, @flight_seconds) = (0, seconds)
}

pub fn Carolers.move(edit self, seconds: F32, clock: F32, time: F32) {
  is_taking_off = @flown == 0
  @flown = min(@flown + seconds / @flight_seconds, 1)
  @all.each((index, edit caroler) => {
    singer = @singers.items()[index]
    (place, walked) = (singer.place(@legs.items(), clock), clock - singer.departure)
    if is_taking_off {
      (caroler.takeoff_offset, caroler.former_presence) = (caroler.at - place, caroler.presence)
    }

    caroler.whim = singer.whim
    caroler.light = glass_of(singer) * brightness(singer, walked, time)
    caroler.stride = sin(max(walked, 0) * 3 + singer.whim * 90)
    caroler.fly(place, smoothstep(0, 0.8, singer.arrival - clock), @flown)
  })
}

// Lanterns take off at different moments, and swing wide like sparks. Once `flown` is 1, this puts
// one exactly in its place.
fn Caroler.fly(edit self, place: Vec2, presence: F32, flown: F32) {
  delay = fract(@whim * 43) * 0.35
  left = smoothstep(delay + 0.65, delay, flown)
  swerve = @takeoff_offset.perpendicular() * (0.2 + fract(@whim * 83) * 0.5)
    + up * (@takeoff_offset.length() * 0.4)
  @at = place + @takeoff_offset * left + swerve * (left * (1 - left))
  @aloft = smoothstep(3, 8, (@at - place).length())
  @presence = max(presence * smoothstep(1, 0.9, left), @former_presence * smoothstep(0, 0.1, left))
}

fn glass_of(singer: Singer) -> Rgb {
  if fract(singer.whim * 17) < 0.3 { return candlelight }
  glasses[(fract(singer.bearing / tau) * 6 + fract(singer.whim * 61)).to_int_clamped(0, 6)]
}

// Each flame flickers, and the lanterns are raised for the refrain as it rolls out from the square.
fn brightness(singer: Singer, walked: F32, time: F32) -> F32 {
  refrain = smoothstep(0.5, 1, sin(time * 1.1 - walked * 0.04))
  mix(0.45, 1.3, fract(singer.whim * 131).powi(2))
    + refrain * 0.5
    + sin(time * 7 + singer.whim * 500) * 0.12
}

fn Caroler.height(self) -> F32 { mix(1.15, 1.6, fract(@whim * 29)) }

fn Caroler.lantern(self) -> Vec2 { @at + vec2(0.34 + @stride * 0.05, -0.55 * @height()) }

// Adds the light that the lanterns throw on what's near them.
pub fn Carolers.shine(self, edit pass: RenderPass) {
  quads.draw(
    edit pass,
    @all,
    :add,
    caroler => if caroler.presence > 0 { Quad.square(caroler.at, 5) } else { none },
    (spot, caroler) => caroler.light.with_alpha(
      smoothstep(1, 0, spot.local.length()) * caroler.presence * 0.034
    ),
  )
}

pub fn Carolers.draw_walking(self, edit pass: RenderPass, night: Night) {
  if night.detail(0.7) > 0 {
    quads.draw(
      edit pass,
      @all,
      :alpha,
      caroler => if caroler.presence > 0 {
        Quad.square(caroler.at - vec2(0, 0.75), 0.95)
      } else {
        none
      },
      (spot, caroler) => caroler.figure_at(spot, night),
    )
  }

  @draw_lanterns(edit pass, false, night)
}

pub fn Carolers.draw_flying(self, edit pass: RenderPass, night: Night) {
  if @flown < 1 { @draw_lanterns(edit pass, true, night) }
}

// However far away the camera is, a lantern is never too small to see.
fn Carolers.draw_lanterns(self, edit pass: RenderPass, are_aloft: Bool, night: Night) {
  radius = max(0.3, night.pixel * 1.5)
  quads.draw(
    edit pass,
    @all,
    :alpha,
    caroler => if caroler.presence > 0 and (caroler.aloft > 0.5) == are_aloft {
      Quad.square(caroler.lantern(), radius)
    } else {
      none
    },
    (spot, caroler) => {
      flame = smoothstep(1, 0.15, spot.local.length())
      (caroler.light * (1 + flame * 2.4)).with_alpha(flame * caroler.presence)
    },
  )
}

// A long coat, a face and a woolly hat. `at` is in body heights from the feet.
fn Caroler.figure_at(self, spot: Spot, night: Night) -> Rgba {
  offset = (spot.at - @at) / @height()
  at = vec2(offset.x + offset.y * @stride * 0.06, -offset.y - abs(@stride) * 0.025)
  coat = min(min(0.2 - at.y * 0.13 - abs(at.x), at.y), 0.72 - at.y)
  head = 0.125 - (at - vec2(0, 0.79)).length()
  bobble = 0.05 - (at - vec2(0, 0.95)).length()

  wool = coats[(fract(@whim * 7) * 4).to_int_clamped(0, 3)]
  color = if head > 0 and at.y < 0.8 { skin } else if at.y > 0.6 { wool * 2.5 } else { wool }
  lit = shade(color, 1, black) + color * @light * smoothstep(-0.35, 0.25, at.x)
  lit.with_alpha(
    night.coverage(max(max(coat, head), bobble) * @height()) * @presence * (1 - @aloft)
      * night.detail(0.7)
  )
}
