// Blocking a bridge and opening an alley, each by its own button.
import shading { Vec2, vec2 }
import test_tabs { BrowserTab, wait }
import ../scene/night { up }
import ../town/slow_models { houses_over_river }
import ./helpers/looking { color_at, is_bright, is_red, is_trodden, look }
import ./helpers/opening { first_evening, open_town, wind_to }
import ./helpers/pointing { close_in }

with test_tabs

fn has_lanterns(tab: BrowserTab, bridge: (Vec2, Vec2)) -> Bool {
  List
    .filled_by(8, k => bridge.0.mix(bridge.1, 0.3 + F32(k) * 0.05))
    .any(at => is_bright(color_at(tab, at)))
}

test "blocking a bridge bars it, and moves its lanterns and footprints to another" {
  set_time_limit(8m)
  (tab, town) = (open_town(), first_evening().town)
  (goose, market) = (town.streets[town.gates[1].street], town.streets[town.gates[2].street])
  wind_to(tab, 340)
  look(tab)
  expect has_lanterns(tab, town.ends_of(market))
  tab.click("Block Market Bridge")
  wait(2s)
  look(tab)
  expect not has_lanterns(tab, town.ends_of(market)) and has_lanterns(tab, town.ends_of(goose))
  bar = town.corners[market.a].mix(town.corners[market.b], 11 / F32(market.meters))
  expect is_red(color_at(tab, bar + up * 1.3))

  wind_to(tab, 1000)
  look(tab)
  expect is_trodden(color_at(tab, town.middle_of(goose)))
  expect not is_trodden(color_at(tab, town.middle_of(market)))
}

test "a shut alley has a bar across its middle, which swings aside when it's opened" {
  set_time_limit(8m)
  (tab, town) = (open_town(), first_evening().town)
  middle = town.middle_of(town.streets[town.gates[5].street])
  camera = close_in(tab, middle)
  bar = List.filled_by(9, k => middle + up * 1.3 + vec2(F32(k / 3 - 1), F32(k % 3 - 1)) * 0.2)
  look(tab)
  expect bar.any(at => is_red(color_at(tab, at, camera)))
  tab.tap("Open Candle Alley")
  wind_to(tab, 0)
  wait(2s)
  look(tab)
  expect not bar.any(at => is_red(color_at(tab, at, camera)))
}

test "the last bridge can't be blocked, and carries everyone who lives over the river" {
  set_time_limit(8m)
  (tab, evening) = (open_town(), first_evening())
  for name in ["Mill", "Goose", "Market", "Chapel", "Ferry"] { tab.click("Block {name} Bridge") }
  houses = houses_over_river(evening)
  expect tab.is_visible("Ferry Bridge has to stay open, or {houses} houses would be cut off.")
  expect tab.is_visible("Reopen Chapel Bridge") and tab.is_visible("Block Ferry Bridge")

  var northerners = 0
  for index, house in evening.houses {
    if evening.town.land.south_of_river(house.at) < 0 { northerners += evening.households[index] }
  }

  tip = tab.attribute("Block Ferry Bridge", "data-tip")
  expect tip == "Block Ferry Bridge ({northerners.with_commas()} go this way)"
  tab.tap("Open Holly Alley")
  expect tab.is_visible("Shut Holly Alley")
}
