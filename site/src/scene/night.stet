// The light that everything in the picture shares.
import shading { Rgb, Vec2, Vec3, exp, mix, rgb, saturate, smoothstep, vec2, vec3 }
import ../town/land { town_middle, town_reach }
import ./lamplight { Lamplight }

// The town is seen from above and a little to the south, so a meter of height is drawn as this.
pub const up = vec2(0, -0.62)

// Where the shadow of something a meter high falls.
pub const shadow_offset = vec2(0.75, 0.32)

pub const snow = rgb(0.9, 0.93, 1)
pub const candlelight = rgb(1, 0.5, 0.13)

const toward_moon = vec3(-0.58, -0.25, 0.775)
const moonlight = rgb(0.056, 0.095, 0.19)
const skylight = rgb(0.014, 0.026, 0.078)
const mist = rgb(0.007, 0.012, 0.034)

// `pixel` is the width of one of the picture's pixels, in meters.
pub data Night { time: F32, pixel: F32, lamplight: Lamplight }

// How much moonlight falls on a surface that faces this way, where z is up.
pub fn moon_on(normal: Vec3) -> F32 { saturate(normal.dot(toward_moon) / toward_moon.z) }

// `lamps` is the lamplight that reaches the surface. Beside that, the eye hardly sees the moon's.
pub fn shade(color: Rgb, moon: F32, lamps: Rgb) -> Rgb {
  color * ((skylight + moonlight * moon) / (1 + lamps.r * 2.5) + lamps)
}

// How much of a pixel a shape covers, when the pixel is this many meters inside its edge.
pub fn Night.coverage(self, inside: F32) -> F32 { saturate(inside / @pixel + 0.5) }

// A pattern of this size fades out as it nears the size of a pixel, where it would only shimmer.
pub fn detail_at(meters: F32, pixel: F32) -> F32 { smoothstep(1, 3, meters / pixel) }

pub fn Night.detail(self, meters: F32) -> F32 { detail_at(meters, @pixel) }

// The last touches to a pixel: lanterns glow in the air, the country fades into mist, and bright
// lights ease toward white.
pub fn Night.develop(self, color: Rgb, at: Vec2) -> Rgb {
  hazy = color + @lamplight.at(at) * mix(0.13, 0.035, @detail(0.5))
  remoteness = ((at - town_middle) / town_reach).length()
  hazy.mix(mist, smoothstep(0.75, 1.75, remoteness)).map(amount => 1 - exp(amount * -1.25))
}
