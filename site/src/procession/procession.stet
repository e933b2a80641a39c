// When each singer sets out, and where that puts them at any moment. Everyone walks at one pace, so
// the clock counts meters: a singer has walked as far as it has run since their departure.
import shading { Vec2, direction, mix, random, sin, smoothstep, sqrt }
import ../town/crowd { singer_count }
import ../town/evening { Evening }
import ../town/land { square_radius }
import ./legs { Leg, Legs, wandering }

// The last singer leaves about this far behind the first.
const column_meters: F32 = 330
const straggle_meters: F32 = 100

// `bearing` is the direction of home from the square, and `whim` is a random number from 0 to 1.
pub data Singer {
  house: u32,
  last_leg: u32,
  rank: F32,
  departure: F32,
  arrival: F32,
  bearing: F32,
  whim: F32,
}

// The times at which the first and the last of some singers do something.
pub data Span { first: F32, last: F32 }

const never_comes = Span { first: 1e9, last: -1e9 }

fn Span.with(self, other: Span) -> Span {
  Span { first: min(@first, other.first), last: max(@last, other.last) }
}

// A part of a leg that nobody leaves before its end, and when the singers who walk it set out.
// `from` and `to` are in meters from the square.
pub data Section { leg: Size, from: F32, to: F32, departures: Span }

// `homecomings` says when each house's singers are back. Everyone is home at `end`.
pub type Procession {
  pub readonly legs: List<Leg>,
  pub readonly singers: List<Singer>,
  pub readonly sections: List<Section>,
  pub readonly homecomings: List<Span>,
  pub readonly end: F32,
}

pub fn Procession.of(evening: Evening) -> Procession {
  (legs, slots) = (Legs.of(evening), departure_slots(evening))
  var singers = List<Singer>(), departures = List.filled(legs.all.size, never_comes)
  var homecomings = List.filled(evening.houses.size, never_comes)
  for index, house in evening.houses {
    last_leg = legs.to_door[index] else continue
    leg = legs.all[last_leg]
    for place in 0..evening.households[index] {
      departure = slots[house.nearer_corner] + random(singers.size * 3) * straggle_meters
      arrival = departure + leg.end()
      departures[last_leg] = departures[last_leg].with(Span { first: departure, last: departure })
      homecomings[index] = homecomings[index].with(Span { first: arrival, last: arrival })
      singers.push(Singer {
        house: u32(index),
        last_leg,
        rank: leg.first_rank + F32(place) + 0.5,
        departure,
        arrival,
        bearing: house.at.y.atan2(house.at.x),
        whim: random(singers.size * 3 + 1),
      })
    }
  }

  var end: F32 = 0
  for span in homecomings { end = max(end, span.last) }
  sections = sections_of(legs.all, departures)
  Procession { legs: legs.all, singers, sections, homecomings, end }
}

// Works back from the doors, where `departures` says when each last leg's singers set out.
fn sections_of(legs: [Leg], departures: [Span]) -> List<Section> {
  var sections = List<Section>(), branches = List.filled(legs.size, List<(F32, Span)>())
  for index, leg in reverse legs {
    var to = leg.end(), passing = departures[index]
    for (from, leaving) in branches[index].sorted_by(((start, _)) => -start.to_int_clamped()) {
      if from < to {
        sections.push(Section { leg: index, from, to, departures: passing })
      }

      (to, passing) = (from, passing.with(leaving))
    }

    sections.push(Section { leg: index, from: leg.start, to, departures: passing })
    if leg.start > 0 { branches[leg.parent].push((leg.start, passing)) }
  }

  sections
}

// Neighbors leave together, and those with far to go tend to leave first. This doesn't depend on
// the routes, so a singer whose route stays the same isn't moved by a change to somebody else's.
fn departure_slots(evening: Evening) -> List<F32> {
  corners = evening.town.corners
  order = List
    .filled_by(corners.size, corner => corner)
    .sorted_by(corner => (random(corner) * 1100 - corners[corner].length()).to_int_clamped())
  var neighbors = List.filled(corners.size, 0)
  for index, house in evening.houses { neighbors[house.nearer_corner] += evening.households[index] }

  var slots = List.filled(corners.size, F32(0)), ahead = 0
  for corner in order {
    slots[corner] = (column_meters - straggle_meters) * F32(ahead) / F32(singer_count)
    ahead += neighbors[corner]
  }

  slots
}

pub data Census { in_square: Int, walking: Int, home: Int }

pub fn Procession.census(self, clock: F32) -> Census {
  in_square = @singers.count(singer => clock < singer.departure + square_radius)
  home = @singers.count(singer => clock >= singer.arrival)
  Census { in_square, walking: @singers.size - in_square - home, home }
}

// `company` is how many others take the street that a singer is in.
pub type Stage = in_square | walking(company: Int) | nearly_home | home

pub fn Singer.stage(self, legs: [Leg], clock: F32) -> Stage {
  if clock >= @arrival { return :home }
  leg = @leg_at(legs, clock)
  if leg.start == 0 { return :in_square }
  if leg.start == legs[@last_leg].start {
    :nearly_home
  } else {
    :walking(leg.singers.to_int_clamped() - 1)
  }
}

fn Singer.leg_at(self, legs: [Leg], clock: F32) -> Leg {
  var leg = legs[@last_leg]
  for _ in 0..legs.size {
    if leg.start <= max(clock - @departure, 0) { break }
    leg = legs[leg.parent]
  }

  leg
}

// A singer who is home stays at the door.
pub fn Singer.place(self, legs: [Leg], clock: F32) -> Vec2 {
  (leg, walked) = (@leg_at(legs, clock), clock - @departure)

  // People wander from their lanes, and the more so where there's more room.
  t = leg.share_at(walked)
  leeway = leg.room_at(t) * wandering
  wander = leg.curve.heading(t).perpendicular() * (sin(@whim * 900 + walked * 0.07) * leeway)
  in_lane = leg.point(t, leg.lane_of(@rank)) + wander
  if leg.start > 0 { return in_lane }

  @place_in_square(leg.curve.to, clock)
    .mix(in_lane, smoothstep(square_radius - 16, square_radius, walked))
}

// The crowd stands in a ring round the fir, with the first to leave on the outside. Everyone is
// within a radian of their street, which makes the walk to it about as long as it is from the
// middle, and they lean toward the side that's nearest home.
fn Singer.place_in_square(self, exit: Vec2, clock: F32) -> Vec2 {
  (walked, exit_bearing) = (clock - @departure, exit.y.atan2(exit.x))
  jostle = sin(@whim * 7000).powi(3) * 2
  radius = sqrt(mix((square_radius - 4).powi(2), 100, @departure / column_meters)) + jostle
  sway = sin(clock * 0.06 + radius * 0.25) * 0.04
  aside = sin(@bearing - exit_bearing) * 0.3 + (@whim - 0.5) * 1.3 + sway
  direction(exit_bearing + aside * smoothstep(square_radius - 4, -8, walked)) * max(radius, walked)
}
