import ../procession/procession { Procession, Singer }
import ../town/sample_evenings { Changes, evening_after, snowed_in_evening }
import ../town/land { distance_to_line, river_half_width }
import ../town/town { bridge_half_width }

// The ground that the houses, the firs' trunks and the drifts stand on, filed under each cell that
// it's near.
fn obstacles_by_cell(evening: Evening) -> Map<(Int, Int), List<Quad>> {
  var cells = Map<(Int, Int), List<Quad>>()
  trunks = firs.plant(evening).map(fir => Quad.square(fir.foot, 0.3))
  drifts = evening.drift_sites().map(site => site.plot())
  for obstacle in evening.houses.map(house => house.plot()) + trunks + drifts {
    (column, row) = cell_of(obstacle.center)
    for k in 0..9 {
      cells.get_or_insert((column + k % 3 - 1, row + k / 3 - 1), []).push(obstacle)
    }
  }

  cells
}

fn cell_of(at: Vec2) -> (Int, Int) {
  ((at.x / 8).floor().to_int_clamped(), (at.y / 8).floor().to_int_clamped())
}

// Somebody who stands at a door is on its house's edge, and not inside it.
fn is_inside(at: Vec2, obstacle: Quad) -> Bool {
  [obstacle.across, obstacle.down].all(
    half => (at - obstacle.center).dot(half).abs() / half.length() < half.length() - 0.01
  )
}

fn is_on_water(at: Vec2, evening: Evening) -> Bool {
  evening.town.land.south_of_river(at).abs() < river_half_width
    and not evening.town.gates.any(gate => {
      (a, b) = evening.town.ends_of(evening.town.streets[gate.street])
      gate.kind == :bridge and distance_to_line(at, a, b) < bridge_half_width
    })
}

// How many of the `chosen` singers ever set foot in a house, a fir or a drift, or on the river.
fn trespassers(evening: Evening, chosen: fn(Singer, Procession) -> Bool) -> Int {
  (procession, obstacles) = (Procession.of(evening), obstacles_by_cell(evening))
  procession.singers.count(singer => {
    if not chosen(singer, procession) { return false }
    for meter in 0..evening.journey_to(singer.house).meters {
      at = singer.place(procession.legs, singer.departure + F32(meter))
      if is_on_water(at, evening) { return true }
      if obstacles.get(cell_of(at)) is some(near) and near.any(one => is_inside(at, one)) {
        return true
      }
    }

    false
  })
}

test "nobody in the first town walks through a house or off a bridge, when the crowd is thickest" {
  set_time_limit(8m)
  expect trespassers(Evening(2, 100), (_, _) => true) == 0
}

test "with a drift tried in every street, all 20,000 keep out of them, and reach their doors" {
  set_time_limit(8m)
  evening = snowed_in_evening()
  expect trespassers(evening, (_, _) => true) == 0
  procession = Procession.of(evening)
  expect procession.singers.size == 20_000
  for singer in procession.singers {
    door = evening.houses[singer.house].door()
    expect (singer.place(procession.legs, procession.end) - door).length() < 0.01
  }
}

// A household walks side by side, so the edges of every crowd are the first or the last of one.
fn is_at_edge_of_household(singer: Singer, procession: Procession) -> Bool {
  path = procession.legs[singer.last_leg]
  singer.rank < path.first_rank + 1 or singer.rank > path.first_rank + path.singers - 1
}

test "nobody walks through a house, a fir or a drift, or on the river, whatever the viewer does" (
  seed: u32,
  changes: Changes,
) {
  set_time_limit(8m)
  expect trespassers(evening_after(seed, changes), is_at_edge_of_household) == 0
}
