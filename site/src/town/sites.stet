// Where each street has room for a snowdrift.
import shading { Quad, Vec2 }
import ./land { distance_to_line, square_radius }
import ../rules/pieces { square }
import ./town { Town }

// The line of a drift's crest keeps this far from every doorstep, and from the edge of the square
// and of every other street.
const clearance: F32 = 2

// The snow spreads from that line as far as there's room, but leaves a gap for those who swing wide
// as they turn.
const widest_spread: F32 = 3.2
const gap: F32 = 0.75

// It reaches this far past each side of the street.
const overhang = clearance - gap

// The line runs across a street, `along` meters from its first end.
pub data Site { along: F32, from: Vec2, to: Vec2, spread: F32 }

pub fn Site.middle(self) -> Vec2 { @from.mix(@to, 0.5) }

// The ground that a drift here keeps within.
pub fn Site.plot(self) -> Quad {
  across = (@to - @from).normalize_or_zero()
  Quad {
    center: @middle(),
    across: (@to - @from) / 2 + across * overhang,
    down: across.perpendicular() * @spread,
  }
}

// Bridges, alleys and the ways across the square don't.
pub fn takes_drifts(index: Size, town: Town) -> Bool {
  town.streets[index].a != square and town.gate_on(index) is none
}

// The site that's nearest a street's middle, to half a meter. `doorsteps` says how far along the
// street each of its own is.
pub fn find_site(index: Size, doorsteps: [Int], town: Town) -> Site? {
  claim if town.gates.any(gate => gate.street == index) { result is none }

  if not takes_drifts(index, town) { return none }
  street = town.streets[index]
  (a, b) = town.ends_of(street)
  heading = (b - a).normalize_or_zero()
  side = heading.perpendicular() * town.half_width_of(index)
  for half_meters in 0..street.meters {
    for way in [-1, 1] {
      along = F32(street.meters + way * half_meters) / 2
      var room: F32 = 100
      for doorstep in doorsteps { room = min(room, (F32(doorstep) - along).abs()) }
      if room < clearance { continue }
      (from, to) = (a + heading * along - side, a + heading * along + side)
      room = min(room, room_from_other_streets(from, to, index, town))
      if room >= clearance {
        return Site { along, from, to, spread: min(room - gap, widest_spread) }
      }
    }
  }

  none
}

// Streets don't cross, so one that comes near the line does so at an end of one or the other.
fn room_from_other_streets(from: Vec2, to: Vec2, own: Size, town: Town) -> F32 {
  var room = distance_to_line(Vec2.zero(), from, to) - square_radius
  for index, street in town.streets {
    (a, b) = town.ends_of(street)
    if index == own or (a - from).length_squared() > 100 * 100 { continue }
    distance = min(
      min(distance_to_line(from, a, b), distance_to_line(to, a, b)),
      min(distance_to_line(a, from, to), distance_to_line(b, from, to)),
    )

    room = min(room, distance - town.half_width_of(index))
  }

  room
}
