// Evenings for tests to try: a town, after any changes that a viewer could make.
import random
import shading { vec2 }
import ../rules/pieces { Piece }
import ./evening { Evening, plan_along }
import ./town { Gate, GateKind }

pub type GateNumber = Int where 0 <= it < 17
pub type SliderStop = Int where 0 <= it <= 20

// What can happen to an evening.
pub type Change =
  | toggle_gate(GateNumber)
  | slide(SliderStop)
  | next_night
  | drift(u16)
  | blizzard(seed: u8)
  | maze(seed: u8)
  | clear_drifts
  | put_gates_back

pub type Changes = List<Change> where it.size <= 6

pub fn evening_after(seed: Int, changes: [Change]) -> Evening {
  var evening = Evening(seed, 25)
  for change in changes { make(change, edit evening) }
  evening
}

// A change that's refused is passed over.
fn make(change: Change, edit evening: Evening) {
  match change {
    :toggle_gate(number) => evening.toggle_gate(copy evening.town.gates[number]) catch _ {}
    :slide(stop) => evening.set_stretch(stop * 5)
    :next_night => evening.invite_new_singers()
    :drift(number) => evening.toggle_drift(number % evening.town.streets.size) catch _ {}
    :blizzard(seed) => snow_in(edit evening, blizzard(seed, evening))
    :maze(seed) => snow_in(edit evening, maze(seed, evening))
    :clear_drifts => evening.clear_drifts()
    :put_gates_back => evening.put_gates_back() catch _ {}
  }
}

// Tries a drift in every street of the first town in turn.
pub fn snowed_in_evening() -> Evening {
  var evening = Evening(2, 0)
  for street in 0..evening.town.streets.size {
    evening.toggle_drift(street) catch _ {}
  }

  evening.set_stretch(25)
  evening
}

// ## Many drifts at once

// Tries a drift in a half, three quarters or all of the streets.
fn blizzard(seed: Int, evening: Evening) -> List<Size> {
  var rng = random.new(seed), streets = all_streets(evening)
  rng.shuffle(edit streets)
  streets[..streets.size * (4 - seed % 3) / 4]
}

// Spares only a way that wanders from one of the square's exits for as long as it can, so that the
// whole crowd goes down narrow streets and round sharp bends, for many kilometers.
fn maze(seed: Int, evening: Evening) -> List<Size> {
  var rng = random.new(seed), streets = all_streets(evening), spared = Set<Size>()
  rng.shuffle(edit streets)
  var seen = Set.of([0, 1, 2, 3, 4, 5, 6, 7]), trail: List<Size> = [1 + seed % 7]
  while trail.pop() is some(corner) {
    index = streets.first_where(index => {
      street = evening.town.streets[index]
      street.is_open
        and (street.a == corner or street.b == corner)
        and not seen.has(street.other_end(corner))
    }) else continue

    next = evening.town.streets[index].other_end(corner)
    trail.extend([corner, next])
    _ = seen.add(next)
    _ = spared.add(index)
  }

  streets.filter(index => not spared.has(index))
}

fn all_streets(evening: Evening) -> List<Size> {
  List.filled_by(evening.town.streets.size, index => index)
}

// Lays drifts in these streets, and takes back those that divide the town. It plans only once,
// which is much quicker than laying them one by one.
fn snow_in(edit evening: Evening, streets: [Size]) {
  var pieces = copy evening.routes.pieces
  drifted = streets.filter_map(street => evening.network.drifts[street]?.piece)
  for index in drifted { pieces[index].is_open = false }
  var parts = List.filled_by(evening.network.corners.size, corner => Size(corner))
  for piece in pieces {
    if piece.is_open { _ = join(edit parts, piece) }
  }

  for index in drifted { pieces[index].is_open = join(edit parts, pieces[index]) }
  plan_along(pieces, edit evening)
}

// Returns whether the piece's ends were in different parts of the town.
fn join(edit parts: List<Size>, piece: Piece) -> Bool {
  var a = piece.a, b = piece.b
  while parts[a] != a { a = parts[a] }
  while parts[b] != b { b = parts[b] }
  parts[max(a, b)] = min(a, b)
  a != b
}

// ## Finding streets and gates

// The street whose middle is so far east and north of the middle of the square.
pub fn street_at(east: F32, north: F32, evening: Evening) -> Size {
  town = evening.town
  town.streets.find_where(street => (town.middle_of(street) - vec2(east, -north)).length() < 1)
    else panic("no street has its middle there")
}

pub fn gate_named(name: Str, evening: Evening) -> Gate {
  evening.town.gates.first_where(gate => gate.name == name) else panic("there's no such gate")
}

pub fn gates_of(evening: Evening, kind: GateKind) -> List<Gate> {
  evening.town.gates.filter(gate => gate.kind == kind)
}
