import shading { Vec2, vec2 }
import test_tabs { BrowserTab, becomes_true, css, open_tab, wait }
import ./page_tests/helpers/looking {
  color_at, is_bright, is_dark, is_guide, is_leg_trodden, is_red, is_snow, is_trodden, look,
}
import ./page_tests/helpers/opening { first_evening, open_town, wind_to }
import ./page_tests/helpers/pointing { close_in, point_of, press }
import ./procession/procession { Procession }
import ./scene/night { up }
import ./town/evening { Evening }
import ./town/slow_models { houses_over_river, plain_figures }

with test_tabs

fn has_lanterns(tab: BrowserTab, bridge: (Vec2, Vec2)) -> Bool {
  List
    .filled_by(8, k => bridge.0.mix(bridge.1, 0.3 + F32(k) * 0.05))
    .any(at => is_bright(color_at(tab, at)))
}

test "blocking a bridge bars it, and moves its lanterns and footprints to another" {
  set_time_limit(8m)
  (tab, town) = (open_town(), first_evening().town)
  (goose, market) = (town.streets[town.gates[1].street], town.streets[town.gates[2].street])
  wind_to(tab, 340)
  look(tab)
  expect has_lanterns(tab, town.ends_of(market))
  tab.click("Block Market Bridge")
  wait(2s)
  look(tab)
  expect not has_lanterns(tab, town.ends_of(market)) and has_lanterns(tab, town.ends_of(goose))
  bar = town.corners[market.a].mix(town.corners[market.b], 11 / F32(market.meters))
  expect is_red(color_at(tab, bar + up * 1.3))

  wind_to(tab, 1000)
  look(tab)
  expect is_trodden(color_at(tab, town.middle_of(goose)))
  expect not is_trodden(color_at(tab, town.middle_of(market)))
}

test "a shut alley has a bar across its middle, which swings aside when it's opened" {
  set_time_limit(8m)
  (tab, town) = (open_town(), first_evening().town)
  middle = town.middle_of(town.streets[town.gates[5].street])
  camera = close_in(tab, middle)
  bar = List.filled_by(9, k => middle + up * 1.3 + vec2(F32(k / 3 - 1), F32(k % 3 - 1)) * 0.2)
  look(tab)
  expect bar.any(at => is_red(color_at(tab, at, camera)))
  tab.tap("Open Candle Alley")
  wind_to(tab, 0)
  wait(2s)
  look(tab)
  expect not bar.any(at => is_red(color_at(tab, at, camera)))
}

test "the last bridge can't be blocked, and carries everyone who lives over the river" {
  set_time_limit(8m)
  (tab, evening) = (open_town(), first_evening())
  for name in ["Mill", "Goose", "Market", "Chapel", "Ferry"] { tab.click("Block {name} Bridge") }
  houses = houses_over_river(evening)
  expect tab.is_visible("Ferry Bridge has to stay open, or {houses} houses would be cut off.")
  expect tab.is_visible("Reopen Chapel Bridge") and tab.is_visible("Block Ferry Bridge")

  var northerners = 0
  for index, house in evening.houses {
    if evening.town.land.south_of_river(house.at) < 0 { northerners += evening.households[index] }
  }

  tip = tab.attribute("Block Ferry Bridge", "data-tip")
  expect tip == "Block Ferry Bridge ({northerners.with_commas()} go this way)"
  tab.tap("Open Holly Alley")
  expect tab.is_visible("Shut Holly Alley")
}

fn figures_at(stretch: Int) -> List<Text> {
  figures = plain_figures(Evening(state.first_seed, stretch))
  [
    "{figures.used.with_commas()} m",
    "{(figures.unmerged - figures.used).with_commas()} m",
    "{figures.longest_detour}%",
  ]
}

test "the slider sets the stretch, and the figures follow it" {
  set_time_limit(8m)
  tab = open_town()
  expect tab.texts(css(".stretch output")) == ["25%"]
    and tab.texts(css(".stretch b")) == figures_at(25)
  tab.type("Extra walking accepted", "70")
  expect tab.texts(css(".stretch output")) == ["70%"]
    and tab.texts(css(".stretch b")) == figures_at(70)

  // Nobody happens to need all of that stretch.
  expect tab.texts(css(".stretch b"))[2] == "57%"
  tab.type("Extra walking accepted", "0")
  expect tab.texts(css(".stretch b"))[2] == "0%"
}

fn census(tab: BrowserTab) -> List<Int> {
  tab.texts(css(".census dd")).filter_map(figure => figure.replace(",", "").to_int())
}

test "the census follows the crowd from the square, through the streets, and home" {
  set_time_limit(8m)
  tab = open_town()
  expect tab.texts(css(".census dt")) == ["In the square", "Walking", "Home"]
  expect census(tab).sum() == 20_000 and census(tab)[0] > census(tab)[1] > census(tab)[2]
  wait(30s)
  expect census(tab).sum() == 20_000 and census(tab)[1] > census(tab)[2] > census(tab)[0]
  wind_to(tab, 990)
  expect census(tab)[1] > 0
  expect becomes_true(5s, () => census(tab) == [0, 0, 20_000])
}

test "the evening can be paused and wound to any moment" {
  set_time_limit(8m)
  tab = open_town()
  tab.click("Pause")
  before = census(tab)
  wait(2s)
  expect census(tab) == before
  wind_to(tab, 1000)
  expect census(tab) == [0, 0, 20_000]
  wind_to(tab, 0)
  expect census(tab) == [20_000, 0, 0]
  tab.click("Play")
  wait(10s)
  expect census(tab)[1] > 0
}

test "fresh snow covers the footprints, and the next night keeps the viewer's choices" {
  set_time_limit(8m)
  tab = open_town()
  tab.click("Block Mill Bridge")
  wind_to(tab, 1000)
  figures = tab.texts(css(".stretch b"))
  wait(20s)
  look(tab)
  trunks = Procession.of(first_evening()).legs.filter(leg => leg.singers > 3000 and leg.start == 0)
  expect trunks.size > 0 and trunks.all(leg => is_snow(color_at(tab, leg.curve.point(0.7))))
  expect not trunks.any(leg => is_leg_trodden(tab, leg))

  wait(9s)
  look(tab)
  expect census(tab) == [20_000, 0, 0] and is_bright(color_at(tab, vec2(-18, 0)))
  expect tab.is_visible("Reopen Mill Bridge") and tab.texts(css(".stretch b")) != figures
}

test "touching a house shows who lives there and their way home, and the camera can walk along" {
  set_time_limit(8m)
  (tab, evening) = (open_town(), first_evening())
  index = List
      .filled_by(evening.houses.size, k => k)
      .filter(k => evening.households[k] > 2)
      .min_by(k => (evening.houses[k].at - vec2(-330, 60)).length().to_int_clamped())
    else panic("nobody is out")
  house = evening.houses[index]
  press(tab, point_of(house.at - vec2(0, 3)))
  expect tab.is_visible("Lives with {evening.households[index] - 1} other singers")
  doorstep = evening.network.doorsteps[index]
  ways = [evening.routes.ways[doorstep], evening.routes.shortest[doorstep]]
  expect ways[0] != ways[1]
  expect tab.texts(css(".companion dd"))
    == ways.map(way => "{(way?.meters else 0) + house.path_meters} m")

  wind_to(tab, 1000)
  expect tab.is_visible("Home, by the fire")
  look(tab)
  expect is_guide(color_at(tab, house.door()))

  // The evening goes back to their setting out, and the camera closes in on the crowd in the
  // square.
  tab.click("Walk along")
  wait(4s)
  look(tab)
  expect tab.is_visible("Waiting in the square")
  expect tab.color_at(css("canvas"), 480, 380).r > 120
  expect tab.bounding_box("Block Mill Bridge").x < -500
  tab.click("Say good night")
  wait(8s)
  expect tab.count(css(".companion")) == 0 and tab.bounding_box("Block Mill Bridge").x > 100
}

test "a pinch zooms in on the place between the fingers" {
  set_time_limit(8m)
  (tab, river) = (open_town(), first_evening().town.land.river_at(250))
  camera = close_in(tab, river)
  look(tab)
  expect is_dark(color_at(tab, river + vec2(0, 6), camera))
  expect is_snow(color_at(tab, river + vec2(0, 21), camera))
}

test "the evening carries on when a lost GPU comes back" {
  set_time_limit(8m)
  tab = open_town()
  tab.click("Block Mill Bridge")
  tab.lose_gpu()
  wait(8s)
  look(tab)
  expect tab.is_visible("Reopen Mill Bridge") and is_bright(color_at(tab, vec2(-18, 0)))
}

test "a browser that has no GPU is told so" {
  tab = open_tab("/")
  wait(1s)
  expect tab.is_visible("This page needs a browser that has WebGPU.")
}
