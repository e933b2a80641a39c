// Turns the routes into curves that a crowd can walk. Singers are ranked from left to right by
// where they turn off, so each keeps to a lane, and nobody has to push across the crowd at a
// corner.
import shading { Vec2, mix, smoothstep }
import ../rules/streets { square }
import ../town/evening { Evening }

pub const person_width: F32 = 0.55

// A cubic Bézier curve.
pub data Curve { from: Vec2, leaving: Vec2, nearing: Vec2, to: Vec2 }

pub fn Curve.point(self, t: F32) -> Vec2 {
  middle = @leaving.mix(@nearing, t)
  @from.mix(@leaving, t).mix(middle, t).mix(middle.mix(@nearing.mix(@to, t), t), t)
}

pub fn Curve.heading(self, t: F32) -> Vec2 {
  middle = @nearing - @leaving
  (@leaving - @from).mix(middle, t).mix(middle.mix(@to - @nearing, t), t).normalize_or_zero()
}

// A street of the route, or the path from a corner to a door. It begins `start` meters from the
// square, as a strip of its parent that's `start_width` wide, and is walked by the singers whose
// ranks begin at `first_rank`. A leg that leaves the square has no parent, and a `start` of 0.
// Widths are measured between the outermost lanes, so a single file's is 0.
pub data Leg {
  parent: u32,
  curve: Curve,
  start: F32,
  meters: F32,
  start_width: F32,
  width: F32,
  first_rank: F32,
  singers: F32,
}

pub fn Leg.end(self) -> F32 { @start + @meters }

pub fn Leg.width_at(self, t: F32) -> F32 { mix(@start_width, @width, smoothstep(0, 0.6, t)) }

// `lane` runs from -0.5 to 0.5 across the leg, and `t` from 0 to 1 along it.
pub fn Leg.point(self, t: F32, lane: F32) -> Vec2 {
  @curve.point(t) + @curve.heading(t).perpendicular() * (lane * @width_at(t))
}

pub fn Leg.lane_of(self, rank: F32) -> F32 { (rank - @first_rank) / @singers - 0.5 }

// A parent always comes before its children. `to_door` has the last leg of each house that's out.
pub data Legs { all: List<Leg> = [], to_door: List<u32?> }

type Goal = corner(Size) | door(Size)

// A way on from a corner. The longer its curve's `handle` is, the further that swings out.
data Turning { goal: Goal, to: Vec2, meters: F32, singers: F32, width: F32, handle: F32 }

pub fn Legs.of(evening: Evening) -> Legs {
  var legs = Legs { to_door: List.filled(evening.houses.size, none) }
  turnings = turnings_by_corner(evening)
  for turning in turnings[square] {
    outward = turning.to.normalize_or_zero()
    leg = Leg {
      parent: 0,
      curve: Curve {
        from: Vec2.zero(),
        leaving: outward * turning.handle,
        nearing: turning.to,
        to: turning.to,
      },
      start: 0,
      meters: turning.meters,
      start_width: turning.width,
      width: turning.width,
      first_rank: 0,
      singers: turning.singers,
    }

    legs.add(leg, turning.goal, turnings, evening)
  }

  legs
}

fn turnings_by_corner(evening: Evening) -> List<List<Turning>> {
  (town, routes) = (evening.town, evening.routes)
  var turnings = List.filled(town.corners.size, List<Turning>())
  for corner, to in town.corners {
    index = routes.street_into(corner) else continue
    (street, singers) = (routes.streets[index], F32(routes.arriving[corner]))

    // A crowd spreads out as it grows, but has to squeeze through an alley.
    width = min(person_width * (singers.pow(1.0 / 3.0) - 1), town.half_width_of(index) * 1.6)
    meters = F32(street.meters)
    handle = if town.gate_on(index) is none { min(meters * 0.3, 7.5) } else { 4 }
    turnings[street.other_end(corner)].push(Turning {
      goal: :corner(corner),
      to,
      meters,
      handle,
      singers,
      width,
    })
  }

  for index, house in evening.houses {
    singers = F32(evening.households[index])
    if singers == 0 { continue }
    meters = F32(house.path_meters)
    turnings[house.corner].push(Turning {
      goal: :door(index),
      to: house.door(),
      meters,
      singers,
      width: 0,
      handle: meters * 0.3,
    })
  }

  turnings
}

// Adds a leg, with all that branches from it. Its curve is finished here, by aiming its end.
fn Legs.add(edit self, leg: Leg, goal: Goal, turnings: [List<Turning>], evening: Evening) {
  index = u32(@all.size)
  match goal {
    :door(house) => {
      @to_door[house] = index
      @all.push(leg.aimed(-evening.houses[house].facing))
    }
    :corner(corner) => {
      heading = heading_past(leg, turnings[corner])
      @all.push(leg.aimed(heading))
      var rank = leg.first_rank
      for turning in from_left_to_right(turnings[corner], leg.curve.to, heading) {
        @add(@all[index].branch(index, turning, rank), turning.goal, turnings, evening)
        rank += turning.singers
      }
    }
  }
}

fn Leg.aimed(self, heading: Vec2) -> Leg {
  handle = (@curve.leaving - @curve.from).length()
  Leg { ..self, curve: Curve { ..@curve, nearing: @curve.to - heading * handle } }
}

// The crowd leans into a corner, toward the way that most of it is going.
fn heading_past(leg: Leg, turnings: [Turning]) -> Vec2 {
  var heading = (leg.curve.to - leg.curve.from).normalize_or_zero()
  for turning in turnings {
    heading += (turning.to - leg.curve.to).normalize_or_zero()
      * (0.9 * turning.singers / leg.singers)
  }

  heading.normalize_or_zero()
}

fn from_left_to_right(turnings: [Turning], corner: Vec2, heading: Vec2) -> List<Turning> {
  turnings.sorted_by(turning => {
    away = turning.to - corner
    (away.dot(heading.perpendicular()).atan2(away.dot(heading)) * 1000).to_int_clamped()
  })
}

// A branch starts in its own singers' lanes, and heading the same way, so they never have to jump.
fn Leg.branch(self, parent: u32, turning: Turning, first_rank: F32) -> Leg {
  from = @point(1, @lane_of(first_rank + turning.singers / 2))
  leaving = from + @curve.heading(1) * turning.handle
  Leg {
    parent,
    curve: Curve { from, leaving, nearing: turning.to, to: turning.to },
    start: @end(),
    meters: turning.meters,
    start_width: @width * turning.singers / @singers,
    width: turning.width,
    first_rank,
    singers: turning.singers,
  }
}
