// The lie of the land: the square, the river and the edge of town. Places are in meters from the
// middle of the square, with x running east and y running south.
import math { tau }
import random { Rng }
import shading { Vec2, sin, vec2 }

pub const square_radius: F32 = 42
pub const river_half_width: F32 = 14

// The town fits in a rectangle that reaches this far from its middle.
pub const town_middle = vec2(0, -45)
pub const town_reach = vec2(450, 270)

// The two angles say where the river bends.
pub data Land { meander: F32, wiggle: F32 }

pub fn Land.new(edit rng: Rng) -> Land {
  Land { meander: between(edit rng, 0, tau), wiggle: between(edit rng, 0, tau) }
}

pub fn between(edit rng: Rng, low: F32, high: F32) -> F32 { low + F32(rng.float()) * (high - low) }

// The river runs from west to east, and always passes north of the square.
pub fn Land.river_at(self, x: F32) -> Vec2 {
  swing = (sin(x / 170 + @meander) - sin(@meander)) * 36
  vec2(x, swing + sin(x / 62 + @wiggle) * 13 - 104)
}

pub fn Land.downstream(self, x: F32) -> Vec2 {
  (@river_at(x + 1) - @river_at(x - 1)).normalize_or_zero()
}

// How far a place is from the middle of the river. It's negative on the north side.
pub fn Land.south_of_river(self, at: Vec2) -> F32 {
  (at.y - @river_at(at.x).y) * @downstream(at.x).x
}

// This grows from 0 in the middle of the town to 1 at its ragged edge.
pub fn Land.remoteness(self, at: Vec2) -> F32 {
  offset = ((at - town_middle) / town_reach).abs()
  raggedness = 1.04 + sin(at.x / 70 + @wiggle) * sin(at.y / 55 + @meander) * 0.04
  (offset.x.pow(2.8) + offset.y.pow(2.8)).pow(1 / 2.8) * raggedness
}

pub fn distance_to_line(at: Vec2, from: Vec2, to: Vec2) -> F32 {
  along = (at - from).dot(to - from) / (to - from).length_squared()
  (at - from.mix(to, along.clamp(0, 1))).length()
}
