// Picking a singer, their card, and walking along with them.
import shading { vec2 }
import test_tabs { BrowserTab, css, wait }
import ./helpers/looking { color_at, is_guide, look }
import ./helpers/opening { first_evening, open_paused, open_town, wind_to }
import ./helpers/pointing { Pointer, pixel, point_of, press }

with test_tabs

test "touching a house shows who lives there and their way home, and the camera can walk along" {
  set_time_limit(8m)
  (tab, evening) = (open_town(), first_evening())
  index = List
      .filled_by(evening.houses.size, k => k)
      .filter(k => evening.households[k] > 2)
      .min_by(k => (evening.houses[k].at - vec2(-330, 60)).length().to_int_clamped())
    else panic("nobody is out")
  house = evening.houses[index]
  press(tab, point_of(house.at - vec2(0, 3)))
  expect tab.is_visible("Lives with {evening.households[index] - 1} other singers")
  doorstep = evening.network.doorsteps[index]
  ways = [evening.routes.ways[doorstep], evening.routes.shortest[doorstep]]
  expect ways[0] != ways[1]
  expect tab.texts(css(".companion dd"))
    == ways.map(way => "{(way?.meters else 0) + house.path_meters} m")

  wind_to(tab, 1000)
  expect tab.is_visible("Home, by the fire")
  look(tab)
  expect is_guide(color_at(tab, house.door()))

  // The evening goes back to their setting out, and the camera closes in on the crowd in the
  // square.
  tab.click("Walk along")
  wait(4s)
  look(tab)
  expect tab.is_visible("Waiting in the square")
  expect tab.color_at(css("canvas"), 480, 380).r > 120
  expect tab.bounding_box("Block Mill Bridge").x < -500
  tab.click("Say good night")
  wait(8s)
  expect tab.count(css(".companion")) == 0 and tab.bounding_box("Block Mill Bridge").x > 100
}

// Everyone is home, so nobody is in the street.
fn open_close_up() -> BrowserTab {
  tab = open_paused()
  for (key, times) in [("+", 3), ("left", 8), ("up", 5)] {
    for _ in 0..times { tab.press(key) }
  }

  wind_to(tab, 1000)
  tab
}

test "a click or a tap on a house's wall or its roof picks its household" {
  set_time_limit(8m)
  tab = open_close_up()
  for (wall, roof, housemates, route) in [
    ((428.0, 310.0), (421.0, 255.0), 81, "160 m"),
    ((585.0, 290.0), (590.0, 245.0), 93, "134 m"),
    ((30.0, 258.0), (58.0, 275.0), 52, "218 m"),
  ] {
    for (x, y) in [wall, roof] {
      for pointer in Pointer.all {
        press(tab, pixel(x, y), by: pointer)
        expect tab.is_visible("Lives with {housemates} other singers")
        expect tab.texts(css(".companion dd"))[0] == route
        tab.press("escape")
      }
    }
  }
}
