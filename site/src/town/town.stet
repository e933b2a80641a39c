// Lays out a town's corners, streets, bridges and alleys from a seed.
import math { tau }
import random { Rng }
import shading { Vec2, direction, smoothstep, vec2 }
import ./land {
  Land, between, distance_to_line, river_half_width, square_radius, town_middle, town_reach,
}
import ../rules/pieces { Piece, square }
import ../rules/ways { shortest_ways }

const square_exits = 7
const quay_spacing: F32 = 32
const longest_street: F32 = 62

pub const bridge_half_width: F32 = 6.2
const alley_half_width: F32 = 2.8

// A thick crowd swings wide at a corner, but no farther than this from the middle of its street.
pub const crowd_reach: F32 = 10

const bridge_names: List<Text> = ["Mill", "Goose", "Market", "Chapel", "Ferry"]

const alley_names: List<Text> = [
  "Candle", "Holly", "Pudding", "Robin", "Chestnut", "Ivy", "Mitten", "Cinder", "Plum", "Wren",
  "Bell", "Ginger",
]

// A street runs from one of the town's corners to another. It's all one piece, until a Network cuts
// it at its doorsteps.
pub type Street = Piece

pub type GateKind = bridge | alley

// A street that the viewer can open and close.
pub data Gate { kind: GateKind, name: Text, street: Size }

// In a new town every bridge is open, and every alley is shut.
pub data Town {
  land: Land,
  corners: List<Vec2>,
  streets: List<Street> = [],
  gates: List<Gate> = [],
}

pub fn Town.new(edit rng: Rng) -> Town {
  claim every gate in result.gates { gate.street < result.streets.size }

  var town = Town { land: Land(edit rng), corners: [Vec2.zero()] }
  town.add_square(between(edit rng, 0, tau))
  crossings = town.add_quays()
  town.scatter_corners(edit rng)
  town.build_streets()
  town.build_bridges(crossings)
  town.shut_alleys()
  town
}

pub fn Town.ends_of(self, street: Street) -> (Vec2, Vec2) {
  (@corners[street.a], @corners[street.b])
}

pub fn Town.middle_of(self, street: Street) -> Vec2 {
  @corners[street.a].mix(@corners[street.b], 0.5)
}

pub fn Town.gate_on(self, index: Size) -> read Gate? {
  @gates.first_where(gate => gate.street == index)
}

// Streets widen toward the square, where the crowd is thickest.
pub fn Town.half_width_of(self, index: Size) -> F32 {
  if @gate_on(index)?.kind == :alley { return alley_half_width }
  3.4 + smoothstep(330, 40, @middle_of(@streets[index]).length()) * 2.2
}

// The street that's nearest a place, leaving out the ways across the square.
pub fn Town.street_nearest(self, place: Vec2) -> Size {
  var nearest: Size = 0, least: F32 = 1e9
  for index, street in @streets {
    (from, to) = @ends_of(street)
    distance = distance_to_line(place, from, to)
    if street.a != square and distance < least { (nearest, least) = (index, distance) }
  }

  nearest
}

// The nearest street, if its edge is within reach of a place that's outside the square.
pub fn Town.street_within(self, reach: F32, place: Vec2) -> Size? {
  nearest = @street_nearest(place)
  (from, to) = @ends_of(@streets[nearest])
  is_near = distance_to_line(place, from, to) < @half_width_of(nearest) + reach
  if is_near and place.length() > square_radius { nearest } else { none }
}

fn Town.street_between(self, a: Size, b: Size) -> Street {
  Street { a, b, meters: (@corners[a] - @corners[b]).length().round().to_int_clamped(1, 1000) }
}

// ## Corners

fn Town.add_square(edit self, turn: F32) {
  for exit in 0..square_exits {
    @corners.push(direction(turn + F32(exit) * tau / F32(square_exits)) * square_radius)
    @streets.push(@street_between(square, @corners.size - 1))
  }
}

// Puts corners in pairs that face each other over the river, and returns the bridges that could
// join them, from west to east.
fn Town.add_quays(edit self) -> List<Street> {
  var crossings = List<Street>(), x = -town_reach.x
  while x < town_reach.x {
    (middle, downstream) = (@land.river_at(x), @land.downstream(x))
    to_bank = downstream.perpendicular() * (river_half_width + 9)
    if @land.remoteness(middle) < 0.95 {
      @corners.extend([middle + to_bank, middle - to_bank])
      crossings.push(@street_between(@corners.size - 2, @corners.size - 1))
    }

    x += quay_spacing * downstream.x
  }

  crossings
}

fn Town.scatter_corners(edit self, edit rng: Rng) {
  for _ in 0..5000 {
    at = town_middle + town_reach * vec2(between(edit rng, -1, 1), between(edit rng, -1, 1))
    is_dry = @land.south_of_river(at).abs() > river_half_width + 24
    if not is_dry or at.length() < square_radius + 16 or @land.remoteness(at) > 1 { continue }
    if @corners.all(corner => (corner - at).length_squared() > 22 * 22) { @corners.push(at) }
  }
}

// ## Streets

// Builds the shortest streets first, and each only if the way round is much longer. That leaves
// blocks with room for houses.
fn Town.build_streets(edit self) {
  var exits = List.filled(@corners.size, List<Street>())
  for street in @possible_streets().sorted_by(street => street.meters) {
    if @has_way_within(street.meters * 5 / 2, street.a, street.b, exits) { continue }
    @streets.push(street)
    exits[street.a].push(street)
    exits[street.b].push(street)
  }
}

// Two corners can be joined if no other lies in the circle that they span, so streets never cross.
fn Town.possible_streets(self) -> List<Street> {
  var possible = List<Street>()
  for a in 1..@corners.size {
    from = @corners[a]
    nearby = @corners.filter(corner => (corner - from).length_squared() < longest_street.powi(2))
    for b in a + 1..@corners.size {
      to = @corners[b]
      if (to - from).length_squared() >= longest_street.powi(2) { continue }
      if @land.south_of_river(from) * @land.south_of_river(to) < 0 { continue }
      if @land.south_of_river(from.mix(to, 0.5)).abs() < river_half_width + 5 { continue }
      if distance_to_line(Vec2.zero(), from, to) < square_radius - 2 { continue }
      if nearby.all(other => (from - other).dot(to - other) >= 0) {
        possible.push(@street_between(a, b))
      }
    }
  }

  possible
}

fn Town.has_way_within(self, meters: Int, from: Size, to: Size, exits: [List<Street>]) -> Bool {
  if F32(meters) < (@corners[from] - @corners[to]).length() { return false }
  from == to
    or exits[from].any(
      street => @has_way_within(meters - street.meters, street.other_end(from), to, exits)
    )
}

// ## Gates

// The two ends of each bar that closes a street. A bridge has one near each bank. An alley has just
// one, in the middle, so that each of its houses can still be reached from the nearer corner.
pub fn Town.bars_across(self, street: Street, kind: GateKind) -> List<(Vec2, Vec2)> {
  (a, b) = @ends_of(street)
  heading = (b - a).normalize_or_zero()
  inset = heading * (crowd_reach + 1)
  match kind {
    :bridge => [
      line_across(a + inset, heading, bridge_half_width),
      line_across(b - inset, -heading, bridge_half_width),
    ]
    :alley => [line_across(@middle_of(street), heading, alley_half_width)]
  }
}

fn line_across(at: Vec2, heading: Vec2, half_width: F32) -> (Vec2, Vec2) {
  side = heading.perpendicular() * half_width
  (at - side, at + side)
}

fn Town.build_bridges(edit self, crossings: [Street]) {
  for k, name in bridge_names {
    @gates.push(Gate { kind: :bridge, name: "{name} Bridge", street: @streets.size })
    @streets.push(crossings[(2 * k + 1) * crossings.size / (2 * bridge_names.size)])
  }
}

// The streets that would be most missed become the alleys, so that opening one is worth trying.
fn Town.shut_alleys(edit self) {
  all = List.filled_by(@streets.size, index => Size(index))
  walks_without = all.map(index => @total_walk(all.filter(other => other != index)))
  most_missed = all.sorted_by(index => -walks_without[index])
  for name in alley_names {
    index = most_missed.first_where(index => @could_be_alley(index)) else return
    @gates.push(Gate { kind: :alley, name: "{name} Alley", street: index })
    @streets[index].is_open = false
  }
}

// The shortest ways to all the corners, added up.
fn Town.total_walk(self, chosen: [Size]) -> Int {
  shortest_ways(@corners.size, @streets, chosen).sum(way => way?.meters else 0)
}

// An alley stands clear of the square and the other gates, and has a way round by plain streets.
// Its bar is out of reach of the crowd in any other street.
fn Town.could_be_alley(self, index: Size) -> Bool {
  street = @streets[index]
  at = @middle_of(street)
  if at.length() < 110 or @land.remoteness(at) > 0.8 { return false }
  if @gates.any(gate => (@middle_of(@streets[gate.street]) - at).length() < 70) { return false }
  for (hinge, tip) in @bars_across(street, :alley) {
    if @is_near_another_street(hinge, index) or @is_near_another_street(tip, index) { return false }
  }

  var exits = List.filled(@corners.size, List<Street>())
  for other_index, other in @streets {
    if other_index == index or @gate_on(other_index) is not none { continue }
    exits[other.a].push(other)
    exits[other.b].push(other)
  }

  @has_way_within(180, street.a, street.b, exits)
}

fn Town.is_near_another_street(self, at: Vec2, own: Size) -> Bool {
  for index, street in @streets {
    (from, to) = @ends_of(street)
    if index != own and distance_to_line(at, from, to) < crowd_reach { return true }
  }

  false
}
