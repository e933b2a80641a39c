import shading { Vec2, vec2 }
import test_tabs { BrowserTab, becomes_true, css, open_tab, wait }
import ./camera { Camera }
import ./page_tests/helpers/looking {
  color_at, is_bright, is_dark, is_guide, is_red, is_snow, is_trodden, look,
}
import ./page_tests/helpers/opening { first_evening, open_town, wind_to }
import ./page_tests/helpers/pointing { close_in, point_of, press }
import ./procession/legs { Leg }
import ./procession/procession { Procession }
import ./scene/garland { fir_height }
import ./scene/night { up }
import ./town/evening { Evening }
import ./town/houses { House }
import ./town/slow_models { houses_over_river, plain_figures }

with test_tabs

fn has_lanterns(tab: BrowserTab, bridge: (Vec2, Vec2)) -> Bool {
  List
    .filled_by(8, k => bridge.0.mix(bridge.1, 0.3 + F32(k) * 0.05))
    .any(at => is_bright(color_at(tab, at)))
}

// Looks along the ground floor on each side of the door.
fn has_lit_window(tab: BrowserTab, house: House, camera: Camera) -> Bool {
  List
    .filled_by(8, k => house.facing.perpendicular() * (0.9 + F32(k) * 0.25))
    .any(offset => is_bright(color_at(tab, house.door() + offset + up * 1.2, camera)))
}

test "a dark river runs between snowy banks, and under snowy bridges" {
  set_time_limit(8m)
  (tab, town) = (open_town(), first_evening().town)
  look(tab)
  for gate in [town.gates[0], town.gates[4]] {
    bridge = town.middle_of(town.streets[gate.street])
    (river, across) =
      (town.land.river_at(bridge.x - 20), town.land.downstream(bridge.x - 20).perpendicular())
    expect is_snow(color_at(tab, bridge))
    expect is_dark(color_at(tab, river)) and is_snow(color_at(tab, river + across * 20))
  }
}

test "houses have colored walls" {
  set_time_limit(8m)
  (tab, evening) = (open_town(), first_evening())
  look(tab)
  tall = evening.houses.filter(
    house => house.storeys == 2 and house.facing.y > 0.9 and house.at.length() > 250
  )
  expect tall.count(house => is_dark(color_at(tab, house.door() + up * 2.5))) * 2 > tall.size
}

test "lanterns fill the square round its fir, and stream along the routes" {
  set_time_limit(8m)
  (tab, legs) = (open_town(), Procession.of(first_evening()).legs)
  look(tab)
  expect is_bright(color_at(tab, vec2(-18, 0)))

  // Its boughs are dark between the turns of the garland.
  expect List.filled_by(8, k => up * F32(5 + k * 2)).count(at => color_at(tab, at).r < 170) >= 4
  trunks = legs.filter(leg => leg.singers > 3000 and 0 < leg.start < 80)
  expect trunks.size > 0 and trunks.all(leg => is_bright(color_at(tab, leg.curve.point(0.5))))
  far = legs.filter(leg => leg.singers > 500 and leg.start > 280)
  expect far.size > 0 and not far.any(leg => is_bright(color_at(tab, leg.curve.point(0.5))))
}

// Any one place on a leg may be behind a roof or a snowflake, so this goes by most of five.
fn is_leg_trodden(tab: BrowserTab, leg: Leg) -> Bool {
  List
      .filled_by(5, k => 0.5 + F32(k) / 10)
      .count(t => is_trodden(color_at(tab, leg.curve.point(t))))
    > 2
}

// Whether anybody walks any part of one of the town's streets.
fn is_walked(street: Size, evening: Evening) -> Bool {
  stops = evening.network.stops[street]
  stops.any(stop => {
    evening.routes.arriving[stop] > 0
      and evening.routes.ways[stop]?.last is some(step)
      and stops.has(step.from)
  })
}

test "footprints are left on the streets that were walked, and on no others" {
  set_time_limit(8m)
  (tab, evening) = (open_town(), first_evening())
  wind_to(tab, 1000)
  look(tab)
  trunks = Procession.of(evening).legs.filter(leg => leg.singers > 3000 and leg.start < 80)
  expect trunks.size > 0 and trunks.all(leg => is_leg_trodden(tab, leg))

  for index, street in evening.town.streets[..60] {
    if is_walked(index, evening) { continue }
    expect not is_trodden(color_at(tab, evening.town.middle_of(street)))
  }
}

// How many meters of trodden snow a line across the middle of a leg meets, within `reach` of it.
// One line can slip between a single file's footprints, so this takes the most of three.
fn trail_width(tab: BrowserTab, leg: Leg, reach: Int, camera: Camera) -> F32 {
  var widest: F32 = 0
  for t in [F32(0.6), 0.65, 0.7] {
    (middle, across) = (leg.curve.point(t), leg.curve.heading(t).perpendicular())
    places = List.filled_by(reach * 8, k => middle + across * (F32(k) / 4 - F32(reach)))
    widest = max(widest, F32(places.count(at => color_at(tab, at, camera).g > 120)) / 4)
  }

  widest
}

test "the tree is thick at the square, and one person wide at a door" {
  set_time_limit(8m)
  (tab, legs) = (open_town(), Procession.of(first_evening()).legs)
  trunk = legs.max_by(leg => leg.singers.to_int_clamped()) else panic("there are no legs")
  twig = legs
      .filter(leg => leg.width == 0 and leg.meters > 6 and leg.curve.heading(1).y < -0.5)
      .min_by(leg => (leg.curve.to - trunk.curve.to).length().to_int_clamped())
    else panic("no door is far from its street")

  wind_to(tab, 1000)
  camera = close_in(tab, trunk.curve.point(0.6))
  look(tab)
  expect 7 < trail_width(tab, trunk, 8, camera) < 13
  tab.click("Show all")
  twig_camera = close_in(tab, twig.curve.point(0.6))
  look(tab)
  expect 0 < trail_width(tab, twig, 2, twig_camera) <= 0.75
}

test "a new town is drawn, with its river under its bridges' buttons" {
  set_time_limit(8m)
  tab = open_town()
  before = tab.bounding_boxes(css(".gate.bridge"))
  tab.click("New town")
  wait(500ms)
  look(tab)
  buttons = tab.bounding_boxes(css(".gate.bridge"))
  expect buttons.size == 5 and buttons != before
  for box in buttons {
    expect is_dark(tab.color_at(css("canvas"), box.x, box.y + box.height / 2))
  }
}

test "a house's windows light up once its singers are home, and an empty one's stay dark" {
  set_time_limit(8m)
  (tab, evening) = (open_town(), first_evening())
  fronts = List
    .filled_by(evening.houses.size, k => k)
    .filter(k => evening.houses[k].facing.y > 0.95)
    .sorted_by(k => (evening.houses[k].at - vec2(200, 100)).length().to_int_clamped())
  out = evening.houses[fronts.filter(k => evening.households[k] > 0)[0]]
  asleep = evening.houses[fronts.filter(k => evening.households[k] == 0)[0]]
  camera = close_in(tab, out.at.mix(asleep.at, 0.5))
  look(tab)
  expect not has_lit_window(tab, out, camera)
  wind_to(tab, 1000)
  look(tab)
  expect has_lit_window(tab, out, camera) and not has_lit_window(tab, asleep, camera)
}

test "blocking a bridge bars it, and moves its lanterns and footprints to another" {
  set_time_limit(8m)
  (tab, town) = (open_town(), first_evening().town)
  (goose, market) = (town.streets[town.gates[1].street], town.streets[town.gates[2].street])
  wind_to(tab, 340)
  look(tab)
  expect has_lanterns(tab, town.ends_of(market))
  tab.click("Block Market Bridge")
  wait(2s)
  look(tab)
  expect not has_lanterns(tab, town.ends_of(market)) and has_lanterns(tab, town.ends_of(goose))
  bar = town.corners[market.a].mix(town.corners[market.b], 11 / F32(market.meters))
  expect is_red(color_at(tab, bar + up * 1.3))

  wind_to(tab, 1000)
  look(tab)
  expect is_trodden(color_at(tab, town.middle_of(goose)))
  expect not is_trodden(color_at(tab, town.middle_of(market)))
}

test "a shut alley has a bar across its middle, which swings aside when it's opened" {
  set_time_limit(8m)
  (tab, town) = (open_town(), first_evening().town)
  middle = town.middle_of(town.streets[town.gates[5].street])
  camera = close_in(tab, middle)
  bar = List.filled_by(9, k => middle + up * 1.3 + vec2(F32(k / 3 - 1), F32(k % 3 - 1)) * 0.2)
  look(tab)
  expect bar.any(at => is_red(color_at(tab, at, camera)))
  tab.tap("Open Candle Alley")
  wind_to(tab, 0)
  wait(2s)
  look(tab)
  expect not bar.any(at => is_red(color_at(tab, at, camera)))
}

test "the last bridge can't be blocked, and carries everyone who lives over the river" {
  set_time_limit(8m)
  (tab, evening) = (open_town(), first_evening())
  for name in ["Mill", "Goose", "Market", "Chapel", "Ferry"] { tab.click("Block {name} Bridge") }
  houses = houses_over_river(evening)
  expect tab.is_visible("Ferry Bridge has to stay open, or {houses} houses would be cut off.")
  expect tab.is_visible("Reopen Chapel Bridge") and tab.is_visible("Block Ferry Bridge")

  var northerners = 0
  for index, house in evening.houses {
    if evening.town.land.south_of_river(house.at) < 0 { northerners += evening.households[index] }
  }

  tip = tab.attribute("Block Ferry Bridge", "data-tip")
  expect tip == "Block Ferry Bridge ({northerners.with_commas()} go this way)"
  tab.tap("Open Holly Alley")
  expect tab.is_visible("Shut Holly Alley")
}

fn figures_at(stretch: Int) -> List<Text> {
  figures = plain_figures(Evening(state.first_seed, stretch))
  [
    "{figures.used.with_commas()} m",
    "{(figures.unmerged - figures.used).with_commas()} m",
    "{figures.longest_detour}%",
  ]
}

test "the slider sets the stretch, and the figures follow it" {
  set_time_limit(8m)
  tab = open_town()
  expect tab.texts(css(".stretch output")) == ["25%"]
    and tab.texts(css(".stretch b")) == figures_at(25)
  tab.type("Extra walking accepted", "70")
  expect tab.texts(css(".stretch output")) == ["70%"]
    and tab.texts(css(".stretch b")) == figures_at(70)

  // Nobody happens to need all of that stretch.
  expect tab.texts(css(".stretch b"))[2] == "57%"
  tab.type("Extra walking accepted", "0")
  expect tab.texts(css(".stretch b"))[2] == "0%"
}

fn census(tab: BrowserTab) -> List<Int> {
  tab.texts(css(".census dd")).filter_map(figure => figure.replace(",", "").to_int())
}

test "the census follows the crowd from the square, through the streets, and home" {
  set_time_limit(8m)
  tab = open_town()
  expect tab.texts(css(".census dt")) == ["In the square", "Walking", "Home"]
  expect census(tab).sum() == 20_000 and census(tab)[0] > census(tab)[1] > census(tab)[2]
  wait(30s)
  expect census(tab).sum() == 20_000 and census(tab)[1] > census(tab)[2] > census(tab)[0]
  wind_to(tab, 990)
  expect census(tab)[1] > 0
  expect becomes_true(5s, () => census(tab) == [0, 0, 20_000])
}

test "the evening can be paused and wound to any moment" {
  set_time_limit(8m)
  tab = open_town()
  tab.click("Pause")
  before = census(tab)
  wait(2s)
  expect census(tab) == before
  wind_to(tab, 1000)
  expect census(tab) == [0, 0, 20_000]
  wind_to(tab, 0)
  expect census(tab) == [20_000, 0, 0]
  tab.click("Play")
  wait(10s)
  expect census(tab)[1] > 0
}

test "fresh snow covers the footprints, and the next night keeps the viewer's choices" {
  set_time_limit(8m)
  tab = open_town()
  tab.click("Block Mill Bridge")
  wind_to(tab, 1000)
  figures = tab.texts(css(".stretch b"))
  wait(20s)
  look(tab)
  trunks = Procession.of(first_evening()).legs.filter(leg => leg.singers > 3000 and leg.start == 0)
  expect trunks.size > 0 and trunks.all(leg => is_snow(color_at(tab, leg.curve.point(0.7))))
  expect not trunks.any(leg => is_leg_trodden(tab, leg))

  wait(9s)
  look(tab)
  expect census(tab) == [20_000, 0, 0] and is_bright(color_at(tab, vec2(-18, 0)))
  expect tab.is_visible("Reopen Mill Bridge") and tab.texts(css(".stretch b")) != figures
}

fn places_at(evening: Evening, share_of_walk: F32) -> List<Vec2> {
  procession = Procession.of(evening)
  clock = procession.end * share_of_walk
  procession.singers
    .filter(singer => clock < singer.arrival)
    .map(singer => singer.place(procession.legs, clock))
}

// Places where the second crowd is thick, and the first is nowhere near.
fn crowded_only_in(second: [Vec2], first: [Vec2]) -> List<Vec2> {
  List
    .filled_by(300, k => second[k * second.size / 300])
    .filter(at => first.all(other => (other - at).length() > 15))
    .filter(at => second.count(other => (other - at).length() < 3) > 25)
}

test "moving the slider moves the lanterns to the routes for that stretch" {
  set_time_limit(8m)
  (first, second) = (places_at(first_evening(), 0.4), places_at(Evening(state.first_seed, 0), 0.4))
  crowded_only_now = crowded_only_in(second, first)

  tab = open_town()
  tab.click("Pause")
  tab.type("Extra walking accepted", "0")
  wind_to(tab, 400)
  wait(2s)
  look(tab)
  expect crowded_only_now.size > 3
  expect crowded_only_now.count(at => is_bright(color_at(tab, at))) * 2 > crowded_only_now.size
}

test "the second night's lanterns take the second night's routes" {
  set_time_limit(8m)
  var evening = first_evening()
  evening.invite_new_singers()
  (first, second) = (places_at(first_evening(), 0.4), places_at(evening, 0.4))
  crowded_only_now = crowded_only_in(second, first)

  tab = open_town()
  wind_to(tab, 1000)
  wait(29s)
  tab.press("p")
  wind_to(tab, 400)
  look(tab)
  expect crowded_only_now.size > 3
  expect crowded_only_now.count(at => is_bright(color_at(tab, at))) * 2 > crowded_only_now.size
}

test "touching a house shows who lives there and their way home, and the camera can walk along" {
  set_time_limit(8m)
  (tab, evening) = (open_town(), first_evening())
  index = List
      .filled_by(evening.houses.size, k => k)
      .filter(k => evening.households[k] > 2)
      .min_by(k => (evening.houses[k].at - vec2(-330, 60)).length().to_int_clamped())
    else panic("nobody is out")
  house = evening.houses[index]
  press(tab, point_of(house.at - vec2(0, 3)))
  expect tab.is_visible("Lives with {evening.households[index] - 1} other singers")
  doorstep = evening.network.doorsteps[index]
  ways = [evening.routes.ways[doorstep], evening.routes.shortest[doorstep]]
  expect ways[0] != ways[1]
  expect tab.texts(css(".companion dd"))
    == ways.map(way => "{(way?.meters else 0) + house.path_meters} m")

  wind_to(tab, 1000)
  expect tab.is_visible("Home, by the fire")
  look(tab)
  expect is_guide(color_at(tab, house.door()))

  // The evening goes back to their setting out, and the camera closes in on the crowd in the
  // square.
  tab.click("Walk along")
  wait(4s)
  look(tab)
  expect tab.is_visible("Waiting in the square")
  expect tab.color_at(css("canvas"), 480, 380).r > 120
  expect tab.bounding_box("Block Mill Bridge").x < -500
  tab.click("Say good night")
  wait(8s)
  expect tab.count(css(".companion")) == 0 and tab.bounding_box("Block Mill Bridge").x > 100
}

test "close up, each singer is a figure with a lantern, just where the procession puts them" {
  set_time_limit(8m)
  (tab, evening) = (open_town(), first_evening())
  procession = Procession.of(evening)
  places = procession.singers.map(singer => singer.place(procession.legs, procession.end * 0.4))
  loner = places.first_where(at => {
    at.x.abs() < 300
      and at.length() > 150
      and evening.houses.all(house => (house.at - at).length() > 9)
      and places.count(other => (other - at).length() < 3) == 1
  }) else panic("nobody is walking alone")

  tab.click("Pause")
  wind_to(tab, 400)
  camera = close_in(tab, loner)
  look(tab)
  expect is_bright(color_at(tab, loner + vec2(0.34, -0.75), camera))
  coat = color_at(tab, loner + vec2(-0.05, -0.3), camera)
  expect coat.b + 30 < color_at(tab, loner + vec2(-1, -0.3), camera).b
}

test "late at night the star still shines, and snow falls thickly over the river" {
  set_time_limit(8m)
  (tab, land) = (open_town(), first_evening().town.land)
  wind_to(tab, 1000)
  wait(19s)
  look(tab)
  expect is_bright(color_at(tab, up * fir_height))
  water = List.filled_by(120, k => land.river_at(F32(k) + 330))
  expect 2 < water.count(at => color_at(tab, at).b > 100) < 40
}

test "a pinch zooms in on the place between the fingers" {
  set_time_limit(8m)
  (tab, river) = (open_town(), first_evening().town.land.river_at(250))
  camera = close_in(tab, river)
  look(tab)
  expect is_dark(color_at(tab, river + vec2(0, 6), camera))
  expect is_snow(color_at(tab, river + vec2(0, 21), camera))
}

test "the evening carries on when a lost GPU comes back" {
  set_time_limit(8m)
  tab = open_town()
  tab.click("Block Mill Bridge")
  tab.lose_gpu()
  wait(8s)
  look(tab)
  expect tab.is_visible("Reopen Mill Bridge") and is_bright(color_at(tab, vec2(-18, 0)))
}

test "a browser that has no GPU is told so" {
  tab = open_tab("/")
  wait(1s)
  expect tab.is_visible("This page needs a browser that has WebGPU.")
}
