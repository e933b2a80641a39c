// The snowdrifts. From far off a heap is only a speck, so a snowflake marks each.
import gpu
import graphics { RenderPass }
import math { tau }
import shading { Quad, Rgba, Vec2, abs, direction, mix, noise, rgb, smoothstep, sqrt, vec2, vec3 }
import ../town/evening { Evening }
import ../town/land { distance_to_line }
import ./ground { Marks }
import ./night { Night, moon_on, shade, shadow_offset, snow, up }
import ./quads

const tallest: F32 = 4
const layers = 14

// Fresh snow is whiter than any other.
const sheen = rgb(0.85, 0.88, 0.9)
const blue_shade = rgb(0.1, 0.15, 0.3)
const flake_color = rgb(3, 3, 3)
const flake_shade = rgb(0.004, 0.012, 0.06)

pub type Drifts { plots: gpu.Buffer<Quad> }

pub fn Drifts.new(evening: Evening) -> Drifts {
  Drifts { plots: gpu.Buffer.of(evening.drift_sites().map(site => site.plot())) }
}

// A heap has a row of peaks, and a ragged foot that stays inside its plot. Beyond that, this is
// negative.
fn height_at(at: Vec2, plot: Quad) -> F32 {
  offset = at - plot.center
  across = offset.dot(plot.across) / plot.across.length_squared()
  down = offset.dot(plot.down) / plot.down.length_squared()
  outward = sqrt(across.powi(6) + down * down + 0.02) * mix(1, 1.25, noise(at * 0.8))
  peaks = mix(0.45, 1.1, noise(at * 0.45)) + noise(at.rotate(vec2(1.4, 1.1))) * 0.12
  (1 - outward) * peaks * (1.5 + plot.down.length() * 0.7)
}

fn with_margin(plot: Quad, meters: F32) -> Quad {
  Quad {
    center: plot.center,
    across: plot.across + plot.across.normalize_or_zero() * meters,
    down: plot.down + plot.down.normalize_or_zero() * meters,
  }
}

pub fn Drifts.mark_shadows(self, edit pass: RenderPass) {
  quads.draw(
    edit pass,
    @plots,
    :max,
    plot => with_margin(plot, 2),
    (spot, plot) => {
      height = height_at(spot.at - shadow_offset * 1.8, plot)
      Marks { shadow: smoothstep(0, 1.2, height) * 0.8 }.texel()
    },
  )
}

pub fn Drifts.draw(self, edit pass: RenderPass, night: Night) {
  quads.draw(
    edit pass,
    @plots,
    :alpha,
    plot => with_margin(plot, 1.5 + night.pixel),
    (spot, plot) => heap_at(spot.at, plot, night),
  )
}

// Follows the line of sight down, a layer at a time, to where it meets the snow.
fn heap_at(at: Vec2, plot: Quad, night: Night) -> Rgba {
  var level: F32 = 0, deepest: F32 = -99, above: F32 = -99
  for layer in 0..=layers {
    height = tallest * F32(layers - layer) / F32(layers)
    depth = height_at(at - up * height, plot) - height
    if depth > deepest and deepest < 0 {
      level = height + max(depth, 0) / (depth - above) * tallest / F32(layers)
    }

    (deepest, above) = (max(deepest, depth), depth)
  }

  ground = at - up * level
  (east, south) = (height_at(ground + vec2(0.1, 0), plot), height_at(ground + vec2(0, 0.1), plot))
  here = height_at(ground, plot)
  normal = vec3(here - east, here - south, 0.1).normalize_or_zero()
  moon = mix(1, moon_on(normal), night.detail(1.5))
  glow = (sheen * (moon * moon) + blue_shade) * (0.45 + level * 0.6)

  // Its foot melts into the snow around it.
  foot = mix(1, smoothstep(0, 0.3, level), night.detail(1))
  (shade(snow, 0.6 + moon, night.lamplight.at(ground) * 0.8) + glow).with_alpha(
    night.coverage(deepest * 0.6) * foot
  )
}

// `pen` is a CSS pixel, in meters, so the flakes are as large at any zoom. Close up, they fade.
pub fn Drifts.draw_flakes(self, edit pass: RenderPass, pen: F32, night: Night) {
  opacity = smoothstep(0.25, 0.4, pen)
  quads.draw(
    edit pass,
    @plots,
    :alpha,
    plot => Quad.square(plot.center, pen * 11),
    (spot, _) => {
      var inside: F32 = -1
      for arm in 0..3 {
        along = direction(tau / 4 + F32(arm) * tau / 6)
        at = vec2(abs(spot.local.dot(along)), abs(spot.local.cross(along))) * 11
        stem = 0.6 - distance_to_line(at, Vec2.zero(), vec2(6.5, 0))
        inside = max(inside, max(stem, 0.4 - distance_to_line(at, vec2(3.8, 0), vec2(5.2, 1.8))))
      }

      flake = night.coverage(inside * pen).powi(2)
      halo = smoothstep(1, 0.6, spot.local.length()) * 0.85
      flake_shade.mix(flake_color, flake).with_alpha(max(flake, halo) * opacity)
    },
  )
}
