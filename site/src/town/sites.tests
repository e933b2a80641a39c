import ./houses { built_town }
import ./network { Network }
import ./town { cross_each_other }

test "bridges, alleys and the square take no drifts, and all but one in fifty of the rest have room" (
  seed: u32,
) {
  set_time_limit(8m)
  (town, houses) = built_town(seed)
  drifts = Network.of(town, houses).drifts
  expect drifts.size == town.streets.size
  expect drifts[..7].all(drift => drift is none)
  expect town.gates.all(gate => drifts[gate.street] is none)
  plain = drifts.size - 7 - town.gates.size
  expect (plain - drifts.count(drift => drift is not none)) * 50 <= plain
}

test "a drift lies across the whole of its street, and crosses only the piece that it closes" {
  (town, houses) = built_town(each(0..3))
  network = Network.of(town, houses)
  for index, found in network.drifts {
    drift = found else continue
    (a, b) = town.ends_of(town.streets[index])
    for end in [drift.site.from, drift.site.to] {
      expect (distance_to_line(end, a, b) - town.half_width_of(index)).abs() < 0.01
    }

    for number, piece in network.pieces {
      line = (network.corners[piece.a], network.corners[piece.b])
      expect cross_each_other((drift.site.from, drift.site.to), line) == (number == drift.piece)
    }
  }
}

// How far a line is from the nearest doorstep, or the edge of the square or of another street.
fn room_around(from: Vec2, to: Vec2, own: Size, town: Town, doorsteps: [Vec2]) -> F32 {
  var room = distance_to_line(Vec2.zero(), from, to) - square_radius
  for doorstep in doorsteps { room = min(room, distance_to_line(doorstep, from, to)) }
  for index, street in town.streets {
    (a, b) = town.ends_of(street)
    if index == own or distance_to_line(from, a, b) > 30 { continue }
    for k in 0..=40 {
      distance = distance_to_line(from.mix(to, F32(k) / 40), a, b)
      room = min(room, distance - town.half_width_of(index))
    }
  }

  room
}

test "a drift is clear of doorsteps and other streets, and nowhere nearer the middle would be" {
  (town, houses) = built_town(each(1..4))
  network = Network.of(town, houses)
  doorsteps = network.doorsteps.map(corner => network.corners[corner])
  for index, street in town.streets {
    if not takes_drifts(index, town) { continue }
    (site, middle) = (network.drifts[index]?.site, F32(street.meters) / 2)
    if site is some(found) {
      expect room_around(found.from, found.to, index, town, doorsteps)
        > max(found.spread + 0.74, 1.99)
    }

    (a, b) = town.ends_of(street)
    heading = (b - a).normalize_or_zero()
    side = heading.perpendicular() * town.half_width_of(index)
    for along in List.filled_by(street.meters * 2, k => F32(k) / 2) {
      if (along - middle).abs() >= ((site?.along else 0) - middle).abs() { continue }
      at = a + heading * along
      expect room_around(at - side, at + side, index, town, doorsteps) < 2.01
    }
  }
}
