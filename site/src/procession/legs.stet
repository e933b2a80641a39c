// Turns the routes into curves that a crowd can walk. Singers are ranked from left to right by
// where they turn off, so each keeps to a lane, and nobody has to push across the crowd at a
// corner.
import shading { Vec2, mix, smoothstep }
import ../rules/pieces { square }
import ../town/evening { Evening }
import ../town/land { distance_to_line }
import ../town/town { Town }

pub const person_width: F32 = 0.55

// People wander from their lanes by up to this share of the crowd's width.
pub const wandering: F32 = 0.1

// A cubic Bézier curve.
pub data Curve { from: Vec2, leaving: Vec2, nearing: Vec2, to: Vec2 }

pub fn Curve.point(self, t: F32) -> Vec2 {
  middle = @leaving.mix(@nearing, t)
  @from.mix(@leaving, t).mix(middle, t).mix(middle.mix(@nearing.mix(@to, t), t), t)
}

pub fn Curve.heading(self, t: F32) -> Vec2 {
  middle = @nearing - @leaving
  (@leaving - @from).mix(middle, t).mix(middle.mix(@to - @nearing, t), t).normalize_or_zero()
}

// A street of the route, as far as anyone walks it, or the path from a street to a door. It begins
// `start` meters from the square, which is partway along its parent if it's a path. There it's a
// strip of the parent that's `start_width` wide, in a crowd that's `start_room` wide. It's walked
// by the singers whose ranks begin at `first_rank`. A leg that leaves the square has no parent, and
// a `start` of 0. Widths are measured between the outermost lanes, so a single file's is 0.
pub data Leg {
  parent: u32,
  curve: Curve,
  start: F32,
  meters: F32,
  start_width: F32,
  start_room: F32,
  width: F32,
  first_rank: F32,
  singers: F32,
}

pub fn Leg.end(self) -> F32 { @start + @meters }

// How far along the leg somebody is, from 0 to 1, when they're this many meters from the square.
pub fn Leg.share_at(self, walked: F32) -> F32 { ((walked - @start) / @meters).clamp(0, 1) }

pub fn Leg.width_at(self, t: F32) -> F32 { mix(@start_width, @width, smoothstep(0, 0.6, t)) }

pub fn Leg.room_at(self, t: F32) -> F32 { mix(@start_room, @width, smoothstep(0, 0.3, t)) }

// `lane` runs from -0.5 to 0.5 across the leg, and `t` from 0 to 1 along it.
pub fn Leg.point(self, t: F32, lane: F32) -> Vec2 {
  @curve.point(t) + @curve.heading(t).perpendicular() * (lane * @width_at(t))
}

pub fn Leg.lane_of(self, rank: F32) -> F32 { (rank - @first_rank) / @singers - 0.5 }

// A parent always comes before its children. `to_door` has the last leg of each house that's out.
pub data Legs { all: List<Leg> = [], to_door: List<u32?> }

// The way to a corner is by one of the town's streets.
type Goal = corner(Size, street: Size) | door(Size)

// A house that's out, and how far its door is along a leg.
data Door { house: Size, along: F32, is_on_left: Bool }

// A way to turn off, with the doors that it passes. The longer its curve's `handle` is, the further
// that swings out.
data Turning {
  goal: Goal,
  to: Vec2,
  meters: F32,
  singers: F32,
  width: F32,
  handle: F32,
  doors: List<Door> = [],
}

pub fn Legs.of(evening: Evening) -> Legs {
  var legs = Legs { to_door: List.filled(evening.houses.size, none) }
  turnings = turnings_by_corner(evening)
  for turning in turnings[square] {
    outward = turning.to.normalize_or_zero()
    leg = Leg {
      parent: 0,
      curve: Curve {
        from: Vec2.zero(),
        leaving: outward * turning.handle,
        nearing: turning.to,
        to: turning.to,
      },
      start: 0,
      meters: turning.meters,
      start_width: turning.width,
      start_room: turning.width,
      width: turning.width,
      first_rank: 0,
      singers: turning.singers,
    }

    legs.add(leg, turning, turnings, evening)
  }

  legs
}

fn turnings_by_corner(evening: Evening) -> List<List<Turning>> {
  network = evening.network
  var houses_out = List.filled(network.corners.size, List<Size>())
  for house, doorstep in network.doorsteps {
    if evening.households[house] > 0 { houses_out[doorstep].push(house) }
  }

  var turnings = List.filled(network.corners.size, List<Turning>())
  for street, stops in network.stops {
    for way in [stops, stops.reversed()] {
      if turning_into(street, way, houses_out, evening) is some(turning) {
        turnings[way[0]].push(turning)
      }
    }
  }

  turnings
}

// Follows the routes into one of the town's streets, past its `stops`, for as far as they go.
fn turning_into(
  street: Size,
  stops: [Size],
  houses_out: [List<Size>],
  evening: Evening,
) -> Turning? {
  (town, routes, corners) = (evening.town, evening.routes, evening.network.corners)
  var last = stops[0], meters: F32 = 0, doors = List<Door>()
  for stop in stops[1..] {
    piece = routes.pieces[routes.piece_into(stop) else break]
    if not piece.joins(last, stop) { break }
    meters += F32(piece.meters)
    for house in houses_out[stop] {
      is_on_left =
        (corners[stop] - corners[last]).perpendicular().dot(evening.houses[house].facing) > 0
      doors.push(Door { house, along: meters, is_on_left })
    }

    last = stop
  }

  if last == stops[0] { return none }

  // A crowd spreads out as it grows, but has to squeeze through an alley, and comes up to a drift
  // in single file.
  spread = person_width * (F32(routes.arriving[last]).pow(1.0 / 3.0) - 1)
  room = if evening.has_drift(street) { 0 } else { town.half_width_of(street) * 1.3 }
  Turning {
    goal: :corner(last, street),
    to: corners[last],
    meters,
    singers: F32(routes.arriving[stops[1]]),
    width: min(spread, room),
    handle: min(meters * 0.3, if town.gate_on(street) is none { 7.5 } else { 4 }),
    doors,
  }
}

// A drift may lie just past the door, so in its street people turn in sharply.
fn Door.turning(self, evening: Evening) -> Turning {
  house = evening.houses[@house]
  Turning {
    goal: :door(@house),
    to: house.door(),
    meters: F32(house.path_meters),
    singers: F32(evening.households[@house]),
    width: 0,
    handle: if evening.has_drift(house.street) { 1 } else { F32(house.path_meters) * 0.3 },
  }
}

// Adds a leg, with all that branches from it. Its curve is finished here, by aiming its end.
fn Legs.add(edit self, leg: Leg, taken: Turning, turnings: [List<Turning>], evening: Evening) {
  index = u32(@all.size)
  match taken.goal {
    :door(house) => {
      @to_door[house] = index
      @all.push(leg.aimed(-evening.houses[house].facing))
    }
    :corner(corner, street) => {
      heading = heading_past(leg, turnings[corner])
      @all.push(leg.aimed(heading).kept_in(street, evening.town))

      // Those who reach their doors first have the outermost lanes.
      var branches = List<(F32, Turning)>()
      for door in taken.doors {
        if door.is_on_left { branches.push((door.along, door.turning(evening))) }
      }

      for turning in from_left_to_right(turnings[corner], leg.curve.to, heading) {
        branches.push((leg.meters, turning))
      }

      for door in reverse taken.doors {
        if not door.is_on_left { branches.push((door.along, door.turning(evening))) }
      }

      var rank = leg.first_rank
      for (along, turning) in branches {
        @add(@all[index].branch(index, along, turning, rank), turning, turnings, evening)
        rank += turning.singers
      }
    }
  }
}

fn Leg.aimed(self, heading: Vec2) -> Leg {
  handle = (@curve.leaving - @curve.from).length()
  Leg { ..self, curve: Curve { ..@curve, nearing: @curve.to - heading * handle } }
}

// A crowd swings wide at a bend, so where there's no room for that, it turns more tightly.
fn Leg.kept_in(self, street: Size, town: Town) -> Leg {
  (a, b) = town.ends_of(town.streets[street])
  var leg = self
  for _ in 0..5 {
    if leg.reach_from(a, b) < town.half_width_of(street) { break }
    leg.curve.leaving = leg.curve.from.mix(leg.curve.leaving, 0.75)
    leg.curve.nearing = leg.curve.to.mix(leg.curve.nearing, 0.75)
  }

  leg
}

// The farthest that anyone strays from a line, between the leg's two ends.
fn Leg.reach_from(self, a: Vec2, b: Vec2) -> F32 {
  var reach: F32 = 0
  for k in 1..10 {
    t = F32(k) / 10
    spread = @width_at(t) / 2 + @room_at(t) * wandering
    reach = max(reach, distance_to_line(@curve.point(t), a, b) + spread)
  }

  reach
}

// The crowd leans into a corner, toward the way that most of it is going.
fn heading_past(leg: Leg, turnings: [Turning]) -> Vec2 {
  var heading = (leg.curve.to - leg.curve.from).normalize_or_zero()
  for turning in turnings {
    heading += (turning.to - leg.curve.to).normalize_or_zero()
      * (0.9 * turning.singers / leg.singers)
  }

  heading.normalize_or_zero()
}

fn from_left_to_right(turnings: [Turning], corner: Vec2, heading: Vec2) -> List<Turning> {
  turnings.sorted_by(turning => {
    away = turning.to - corner
    (away.dot(heading.perpendicular()).atan2(away.dot(heading)) * 1000).to_int_clamped()
  })
}

// A branch starts in its own singers' lanes, and heading the same way, so they never have to jump.
fn Leg.branch(self, parent: u32, along: F32, turning: Turning, first_rank: F32) -> Leg {
  t = along / @meters
  from = @point(t, @lane_of(first_rank + turning.singers / 2))
  leaving = from + @curve.heading(t) * turning.handle
  Leg {
    parent,
    curve: Curve { from, leaving, nearing: turning.to, to: turning.to },
    start: @start + along,
    meters: turning.meters,
    start_width: @width_at(t) * turning.singers / @singers,
    start_room: @room_at(t),
    width: turning.width,
    first_rank,
    singers: turning.singers,
  }
}
