// Everything that stands up from the ground is made of flat facets: walls, roofs and firs. They're
// drawn from north to south, so that nearer ones cover those behind.
import shading {
  Quad, Rgb, Rgba, Vec2, abs, floor, fract, mix, noise, rgb, saturate, smoothstep, vec2,
}
import ./firs
import ./night { Night, candlelight, shade, snow }
import ./quads { Spot }

pub type FacetKind = wall | roof | fir

// `foot` is the place on the ground that it stands on, `size` is its width and height in meters,
// and `moon` is how much moonlight it catches. The top `gable` meters of a wall come to a point.
// `house` is the one that it's a part of.
pub data Facet {
  kind: FacetKind,
  quad: Quad,
  foot: Vec2,
  size: Vec2,
  color: Rgb,
  moon: F32,
  seed: F32,
  gable: F32 = 0,
  has_door: Bool = false,
  house: u32? = none,
}

pub const storey_height: F32 = 2.6

const timber = rgb(0.07, 0.035, 0.025)
const dark_glass = rgb(0.03, 0.04, 0.08)

// The quad is a pixel larger all round, which leaves room to smooth its edges.
pub fn Facet.outline(self, night: Night) -> Quad {
  margin = @margin(night)
  Quad { ..@quad, across: @quad.across * margin.x, down: @quad.down * margin.y }
}

fn Facet.margin(self, night: Night) -> Vec2 {
  @spans().map(span => 1 + min(night.pixel / span, 0.6))
}

pub fn Facet.is_edge_on(self) -> Bool { min(@spans().x, @spans().y) < 0.1 }

// How far the sides, and the top and bottom, are drawn from the center.
fn Facet.spans(self) -> Vec2 {
  area = abs(@quad.across.cross(@quad.down))
  vec2(area / @quad.down.length(), area / @quad.across.length())
}

// Whether it's drawn over a place, in a picture whose pixels are this many meters wide.
pub fn Facet.covers(self, place: Vec2, pixel: F32) -> Bool {
  offset = place - @quad.center
  local =
    vec2(offset.cross(@quad.down), @quad.across.cross(offset)) / @quad.across.cross(@quad.down)
  at = @meters_from_foot(local)
  @within_edges(local, pixel) > 0 and match @kind {
    :wall => @under_gable(at, pixel) > 0
    :roof => true
    :fir => firs.bough_at(at / @size, self, pixel).inside > 0
  }
}

// `local` runs from -1 to 1 across the facet.
fn Facet.meters_from_foot(self, local: Vec2) -> Vec2 { vec2(local.x, 1 - local.y) * @size / 2 }

// In meters. Facets overlap their neighbors a little, or the ground would show through the seams.
fn Facet.within_edges(self, local: Vec2, pixel: F32) -> F32 {
  inside = (vec2(1, 1) - local.abs()) * @spans()
  min(inside.x, inside.y) + pixel * 0.25
}

fn Facet.under_gable(self, at: Vec2, pixel: F32) -> F32 {
  (@size.y - @gable * abs(at.x) * 2 / @size.x - at.y) * 0.5 + pixel * 0.25
}

// `warmth` is the share of the windows that are lit.
pub fn Facet.color_at(self, spot: Spot, warmth: F32, night: Night) -> Rgba {
  local = spot.local * @margin(night)
  at = @meters_from_foot(local)
  coverage = night.coverage(@within_edges(local, night.pixel))
  match @kind {
    :wall => @wall_at(at, warmth, night)
      .with_alpha(coverage * night.coverage(@under_gable(at, night.pixel)))
    :roof => @roof_at(at, night).with_alpha(coverage)
    :fir => firs.color_at(at / @size, self, night)
  }
}

fn Facet.wall_at(self, at: Vec2, warmth: F32, night: Night) -> Rgb {
  // The wall is divided into bays, each with a window, apart from the one that has the door.
  bay = vec2(@size.x / max(floor(@size.x / 2.1), 1), storey_height)
  cell = vec2(at.x + @size.x / 2, at.y) / bay
  in_bay = (cell.map(fract) - vec2(0.5, 0.55)) * bay
  has_window = (floor(cell.y) + 0.9) * storey_height
    < @size.y - @gable * saturate(abs(at.x - in_bay.x) * 3 / @size.x + 0.3)
  window = if has_window { box(in_bay, vec2(0.45, 0.62), night) } else { 0 }
  door = if @has_door { box(at - vec2(0, 1), vec2(0.6, 1.1), night) } else { 0 }

  beams = 1 - box(cell.map(fract) * bay - bay / 2, bay / 2 - vec2(0.07, 0.08), night)
  plaster = @color.mix(timber, beams * night.detail(0.4) * 0.7)
  surface = plaster.mix(dark_glass, window).mix(timber, door)
  banked_snow = night.coverage(noise(vec2(at.x, @seed * 99)) * 0.45 - at.y)
  lamps = night.lamplight.at(@foot) * (2.2 / (1 + max(at.y, 0) * 0.2))

  turn = 0.05 + noise(cell.map(floor) * 2 + vec2(floor(@seed * 99) * 2, 0)) * 1.05
  bars = night.coverage(0.035 - min(abs(in_bay.x), abs(in_bay.y) * 0.6)) * night.detail(0.25)
  glow =
    max(window * (1 - door) * (1 - bars) * smoothstep(0, 0.05, warmth - turn), door * warmth * 0.6)
  shade(surface.mix(snow, banked_snow), @moon, lamps) + candlelight * (glow * 3)
}

fn box(at: Vec2, half_size: Vec2, night: Night) -> F32 {
  inside = half_size - at.abs()
  night.coverage(inside.x) * night.coverage(inside.y * 0.6)
}

// The snow has slipped back from the eaves, and shows a rim of tiles.
fn Facet.roof_at(self, at: Vec2, night: Night) -> Rgb {
  lumps = noise(at * 0.7 + vec2(@seed * 99, 0))
  depth = min(at.y - 0.1 - lumps * 0.45, @size.x / 2 - abs(at.x) - 0.05 - lumps * 0.15)
  surface =
    @color.mix(snow * mix(1.05, 1.25, smoothstep(0, @size.y, at.y + lumps)), night.coverage(depth))
  shade(surface, @moon, night.lamplight.at(@foot) * (0.6 / (1 + max(at.y, 0) * 0.5)))
}
