// What the picture shows. The tests of drifts, gates and companions look at it too.
import shading { Vec2, vec2 }
import test_tabs { BrowserTab, css, wait }
import ../camera { Camera }
import ../procession/legs { Leg }
import ../procession/procession { Procession }
import ../scene/garland { fir_height }
import ../scene/night { up }
import ../state/tonight
import ../town/evening { Evening }
import ../town/houses { House }
import ../town/sample_evenings { street_at }
import ./helpers/looking {
  are_mostly_bright, color_at, crowded_among, is_bright, is_dark, is_leg_trodden, is_snow,
  is_trodden, look, places_at, site_in,
}
import ./helpers/opening { first_evening, open_town, wind_to }
import ./helpers/pointing { close_in }

with test_tabs

// ## The town

test "a dark river runs between snowy banks, and under snowy bridges" {
  set_time_limit(8m)
  (tab, town) = (open_town(), first_evening().town)
  look(tab)
  for gate in [town.gates[0], town.gates[4]] {
    bridge = town.middle_of(town.streets[gate.street])
    (river, across) =
      (town.land.river_at(bridge.x - 20), town.land.downstream(bridge.x - 20).perpendicular())
    expect is_snow(color_at(tab, bridge))
    expect is_dark(color_at(tab, river)) and is_snow(color_at(tab, river + across * 20))
  }
}

test "houses have colored walls" {
  set_time_limit(8m)
  (tab, evening) = (open_town(), first_evening())
  look(tab)
  tall = evening.houses.filter(
    house => house.storeys == 2 and house.facing.y > 0.9 and house.at.length() > 250
  )
  expect tall.count(house => is_dark(color_at(tab, house.door() + up * 2.5))) * 2 > tall.size
}

test "close up, an untrodden street is plainly darker than the snow on each side of it" {
  set_time_limit(8m)
  (tab, evening) = (open_town(), first_evening())
  site = site_in(street_at(312, 242, evening), evening)
  camera = close_in(tab, site.middle())
  look(tab)
  for (edge, other) in [(site.from, site.to), (site.to, site.from)] {
    (street, bank) = (edge.mix(other, 0.2), edge.mix(other, -0.06))
    expect Int(color_at(tab, street, camera).b) * 5 < Int(color_at(tab, bank, camera).b) * 4
  }
}

// Looks along the ground floor on each side of the door.
fn has_lit_window(tab: BrowserTab, house: House, camera: Camera) -> Bool {
  List
    .filled_by(8, k => house.facing.perpendicular() * (0.9 + F32(k) * 0.25))
    .any(offset => is_bright(color_at(tab, house.door() + offset + up * 1.2, camera)))
}

test "a house's windows light up once its singers are home, and an empty one's stay dark" {
  set_time_limit(8m)
  (tab, evening) = (open_town(), first_evening())
  fronts = List
    .filled_by(evening.houses.size, k => k)
    .filter(k => evening.houses[k].facing.y > 0.95)
    .sorted_by(k => (evening.houses[k].at - vec2(200, 100)).length().to_int_clamped())
  out = evening.houses[fronts.filter(k => evening.households[k] > 0)[0]]
  asleep = evening.houses[fronts.filter(k => evening.households[k] == 0)[0]]
  camera = close_in(tab, out.at.mix(asleep.at, 0.5))
  look(tab)
  expect not has_lit_window(tab, out, camera)
  wind_to(tab, 1000)
  look(tab)
  expect has_lit_window(tab, out, camera) and not has_lit_window(tab, asleep, camera)
}

test "late at night the star still shines, and snow falls thickly over the river" {
  set_time_limit(8m)
  (tab, land) = (open_town(), first_evening().town.land)
  wind_to(tab, 1000)
  wait(19s)
  look(tab)
  expect is_bright(color_at(tab, up * fir_height))
  water = List.filled_by(120, k => land.river_at(F32(k) + 330))
  expect 2 < water.count(at => color_at(tab, at).b > 100) < 40
}

test "a new town is drawn, with its river under its bridges' buttons" {
  set_time_limit(8m)
  tab = open_town()
  before = tab.bounding_boxes(css(".gate.bridge"))
  tab.click("New town")
  wait(500ms)
  look(tab)
  buttons = tab.bounding_boxes(css(".gate.bridge"))
  expect buttons.size == 5 and buttons != before
  for box in buttons {
    expect is_dark(tab.color_at(css("canvas"), box.x, box.y + box.height / 2))
  }
}

// ## The lanterns

test "lanterns fill the square round its fir, and stream along the routes" {
  set_time_limit(8m)
  (tab, legs) = (open_town(), Procession.of(first_evening()).legs)
  look(tab)
  expect is_bright(color_at(tab, vec2(-18, 0)))

  // Its boughs are dark between the turns of the garland.
  expect List.filled_by(8, k => up * F32(5 + k * 2)).count(at => color_at(tab, at).r < 170) >= 4
  trunks = legs.filter(leg => leg.singers > 3000 and 0 < leg.start < 80)
  expect trunks.size > 0 and trunks.all(leg => is_bright(color_at(tab, leg.curve.point(0.5))))
  far = legs.filter(leg => leg.singers > 500 and leg.start > 280)
  expect far.size > 0 and not far.any(leg => is_bright(color_at(tab, leg.curve.point(0.5))))
}

test "close up, each singer is a figure with a lantern, just where the procession puts them" {
  set_time_limit(8m)
  (tab, evening) = (open_town(), first_evening())
  procession = Procession.of(evening)
  places = procession.singers.map(singer => singer.place(procession.legs, procession.end * 0.4))
  loner = places.first_where(at => {
    at.x.abs() < 300
      and at.length() > 150
      and evening.houses.all(house => (house.at - at).length() > 9)
      and places.count(other => (other - at).length() < 3) == 1
  }) else panic("nobody is walking alone")

  tab.click("Pause")
  wind_to(tab, 400)
  camera = close_in(tab, loner)
  look(tab)
  expect is_bright(color_at(tab, loner + vec2(0.34, -0.75), camera))
  coat = color_at(tab, loner + vec2(-0.05, -0.3), camera)
  expect coat.b + 30 < color_at(tab, loner + vec2(-1, -0.3), camera).b
}

// Places where the second crowd is thick, and the first is nowhere near.
fn crowded_only_in(second: [Vec2], first: [Vec2]) -> List<Vec2> {
  crowded_among(second, 300).filter(at => first.all(other => (other - at).length() > 15))
}

test "moving the slider moves the lanterns to the routes for that stretch" {
  set_time_limit(8m)
  (first, second) =
    (places_at(first_evening(), 0.4), places_at(Evening(tonight.first_seed, 0), 0.4))
  crowded_only_now = crowded_only_in(second, first)

  tab = open_town()
  tab.click("Pause")
  tab.type("Extra walking accepted", "0")
  wind_to(tab, 400)
  wait(2s)
  look(tab)
  expect are_mostly_bright(tab, crowded_only_now)
}

test "the second night's lanterns take the second night's routes" {
  set_time_limit(8m)
  var evening = first_evening()
  evening.invite_new_singers()
  (first, second) = (places_at(first_evening(), 0.4), places_at(evening, 0.4))
  crowded_only_now = crowded_only_in(second, first)

  tab = open_town()
  wind_to(tab, 1000)
  wait(29s)
  tab.press("p")
  wind_to(tab, 400)
  look(tab)
  expect are_mostly_bright(tab, crowded_only_now)
}

// ## The footprints

// Whether anybody walks any part of one of the town's streets.
fn is_walked(street: Size, evening: Evening) -> Bool {
  stops = evening.network.stops[street]
  stops.any(stop => {
    evening.routes.arriving[stop] > 0
      and evening.routes.ways[stop]?.last is some(step)
      and stops.has(step.from)
  })
}

test "footprints are left on the streets that were walked, and on no others" {
  set_time_limit(8m)
  (tab, evening) = (open_town(), first_evening())
  wind_to(tab, 1000)
  look(tab)
  trunks = Procession.of(evening).legs.filter(leg => leg.singers > 3000 and leg.start < 80)
  expect trunks.size > 0 and trunks.all(leg => is_leg_trodden(tab, leg))

  for index, street in evening.town.streets[..60] {
    if is_walked(index, evening) { continue }
    expect not is_trodden(color_at(tab, evening.town.middle_of(street)))
  }
}

// How many meters of trodden snow a line across the middle of a leg meets, within `reach` of it.
// One line can slip between a single file's footprints, so this takes the most of three.
fn trail_width(tab: BrowserTab, leg: Leg, reach: Int, camera: Camera) -> F32 {
  var widest: F32 = 0
  for t in [F32(0.6), 0.65, 0.7] {
    (middle, across) = (leg.curve.point(t), leg.curve.heading(t).perpendicular())
    places = List.filled_by(reach * 8, k => middle + across * (F32(k) / 4 - F32(reach)))
    widest = max(widest, F32(places.count(at => color_at(tab, at, camera).g > 120)) / 4)
  }

  widest
}

test "the tree is thick at the square, and one person wide at a door" {
  set_time_limit(8m)
  (tab, legs) = (open_town(), Procession.of(first_evening()).legs)
  trunk = legs.max_by(leg => leg.singers.to_int_clamped()) else panic("there are no legs")
  twig = legs
      .filter(leg => leg.width == 0 and leg.meters > 6 and leg.curve.heading(1).y < -0.5)
      .min_by(leg => (leg.curve.to - trunk.curve.to).length().to_int_clamped())
    else panic("no door is far from its street")

  wind_to(tab, 1000)
  camera = close_in(tab, trunk.curve.point(0.6))
  look(tab)
  expect 7 < trail_width(tab, trunk, 8, camera) < 13
  tab.click("Show all")
  twig_camera = close_in(tab, twig.curve.point(0.6))
  look(tab)
  expect 0 < trail_width(tab, twig, 2, twig_camera) <= 0.75
}
