// Picking a singer, their card, and walking along with them.
import shading { vec2 }
import test_tabs { BrowserTab, css, wait }
import ./helpers/looking { color_at, is_guide, look }
import ./helpers/opening { first_evening, open_paused, open_town, wind_to }
import ./helpers/pointing { Pointer, pixel, point_of, press }
import ./helpers/reading { has_card, street_used }

with test_tabs

test "touching a house shows who lives there and their way home, and the camera can walk along" {
  set_time_limit(8m)
  (tab, evening) = (open_town(), first_evening())
  index = List
      .filled_by(evening.houses.size, k => k)
      .filter(k => evening.households[k] > 2)
      .min_by(k => (evening.houses[k].at - vec2(-330, 60)).length().to_int_clamped())
    else panic("nobody is out")
  house = evening.houses[index]
  press(tab, point_of(house.at - vec2(0, 3)))
  expect tab.is_visible("Lives with {evening.households[index] - 1} other singers")
  doorstep = evening.network.doorsteps[index]
  ways = [evening.routes.ways[doorstep], evening.routes.shortest[doorstep]]
  expect ways[0] != ways[1]
  expect tab.texts(css(".companion dd"))
    == ways.map(way => "{(way?.meters else 0) + house.path_meters} m")

  wind_to(tab, 1000)
  expect tab.is_visible("Home, by the fire")
  look(tab)
  expect is_guide(color_at(tab, house.door()))

  // The evening goes back to their setting out, and the camera closes in on the crowd in the
  // square.
  tab.click("Walk along")
  wait(4s)
  look(tab)
  expect tab.is_visible("Waiting in the square")
  expect tab.color_at(css("canvas"), 480, 380).r > 120
  expect tab.bounding_box("Block Mill Bridge").x < -500
  tab.click("Say good night")
  wait(8s)
  expect not has_card(tab) and tab.bounding_box("Block Mill Bridge").x > 100
}

// Everyone is home, so nobody is in the street.
fn open_close_up() -> BrowserTab {
  tab = open_paused()
  for (key, times) in [("+", 3), ("left", 8), ("up", 5)] {
    for _ in 0..times { tab.press(key) }
  }

  wind_to(tab, 1000)
  tab
}

test "a click or a tap on a house's wall or its roof picks its household" {
  set_time_limit(8m)
  tab = open_close_up()
  for (wall, roof, housemates, route) in [
    ((428.0, 310.0), (421.0, 255.0), 81, "160 m"),
    ((585.0, 290.0), (590.0, 245.0), 93, "134 m"),
    ((30.0, 258.0), (58.0, 275.0), 52, "218 m"),
  ] {
    for (x, y) in [wall, roof] {
      for pointer in Pointer.all {
        press(tab, pixel(x, y), by: pointer)
        expect tab.is_visible("Lives with {housemates} other singers")
        expect tab.texts(css(".companion dd"))[0] == route
        tab.press("escape")
      }
    }
  }
}

test "a click in the forest lets a companion go, and changes no route" {
  set_time_limit(8m)
  tab = open_paused()
  tab.press("h")
  expect has_card(tab)
  press(tab, pixel(20, 200))
  expect not has_card(tab) and street_used(tab) == "9,801 m"
}

// The evening is paused at its end.
fn open_with_jonas() -> BrowserTab {
  tab = open_paused()
  wind_to(tab, 1000)
  press(tab, pixel(360, 150))
  expect tab.texts(css(".companion h2")) == ["Jonas Orr"]
  tab
}

test "the card says where its singer is, and in what company, as the evening is wound" {
  set_time_limit(8m)
  tab = open_with_jonas()
  expect tab.is_visible("Lives with 18 other singers")
  expect tab.texts(css(".companion dd")) == ["321 m", "321 m"]
  for (thousandths, whereabouts) in [
    (200, "Waiting in the square"),
    (300, "Sharing this street with 4,155 others"),
    (400, "Sharing this street with 1,251 others"),
    (500, "Sharing this street with 89 others"),
    (600, "Home, by the fire"),
  ] {
    wind_to(tab, thousandths)
    expect tab.is_visible(whereabouts)
  }
}

test "a companion stays until the next night begins" {
  set_time_limit(8m)
  tab = open_with_jonas()
  tab.press("p")
  wait(15s)
  expect has_card(tab) and street_used(tab) == "9,801 m"
  wait(10s)
  expect not has_card(tab) and street_used(tab) == "9,184 m"
}

test "walking along starts from the square, and ends by itself once the companion is home" {
  set_time_limit(8m)
  tab = open_with_jonas()
  tab.click("Walk along")
  expect tab.is_visible("Waiting in the square") and tab.is_visible("Stand back")
  wind_to(tab, 1000)
  wait(1s)
  expect tab.is_visible("Home, by the fire") and tab.is_visible("Walk along")
}
