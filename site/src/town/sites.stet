// Where each street has room for a snowdrift.
import shading { Vec2 }
import ./land { distance_to_line }
import ../rules/streets { square }
import ./town { Town }

// A drift covers the ground that's this near to its site's line.
pub const drift_radius: F32 = 1.25

// That line keeps this far from every doorstep, and from the edge of every other street, which
// leaves room for those who swing wide as they turn.
const clearance: F32 = 2

// The line runs across a street, `along` meters from its first end.
pub data Site { along: F32, from: Vec2, to: Vec2 }

pub fn Site.middle(self) -> Vec2 { @from.mix(@to, 0.5) }

// Bridges, alleys and the ways across the square don't.
pub fn takes_drifts(index: Size, town: Town) -> Bool {
  town.streets[index].a != square and town.gate_on(index) is none
}

// The site that's nearest a street's middle, to half a meter. `doorsteps` says how far along the
// street each of its own is.
pub fn find_site(index: Size, doorsteps: [Int], town: Town) -> Site? {
  if not takes_drifts(index, town) { return none }
  street = town.streets[index]
  (a, b) = town.ends_of(street)
  heading = (b - a).normalize_or_zero()
  side = heading.perpendicular() * town.half_width_of(index)
  for half_meters in 0..street.meters {
    for way in [-1, 1] {
      along = F32(street.meters + way * half_meters) / 2
      if doorsteps.any(doorstep => (F32(doorstep) - along).abs() < clearance) { continue }
      site = Site { along, from: a + heading * along - side, to: a + heading * along + side }
      if site.is_clear_of_other_streets(index, town) { return site }
    }
  }

  none
}

// Streets don't cross, so one that comes near the line does so at an end of one or the other.
fn Site.is_clear_of_other_streets(self, own: Size, town: Town) -> Bool {
  for index, street in town.streets {
    (a, b) = town.ends_of(street)
    if index == own or (a - @from).length_squared() > 100 * 100 { continue }
    distance = min(
      min(distance_to_line(@from, a, b), distance_to_line(@to, a, b)),
      min(distance_to_line(a, @from, @to), distance_to_line(b, @from, @to)),
    )

    if distance < town.half_width_of(index) + clearance { return false }
  }

  true
}
