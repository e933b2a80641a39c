// Clicks and taps on houses, close up.
import test_tabs { BrowserTab, css }
import ./looking { click_pixel, open_paused, tap_pixel, wind_to }

with test_tabs

// Everyone is home, so nobody is in the street.
fn open_close_up() -> BrowserTab {
  tab = open_paused()
  for (key, times) in [("+", 3), ("left", 8), ("up", 5)] {
    for _ in 0..times { tab.press(key) }
  }

  wind_to(tab, 1000)
  tab
}

test "a click or a tap on a house's wall or its roof picks its household" {
  set_time_limit(8m)
  tab = open_close_up()
  for (wall, roof, housemates, route) in [
    ((428.0, 310.0), (421.0, 255.0), 81, "160 m"),
    ((585.0, 290.0), (590.0, 245.0), 93, "134 m"),
    ((30.0, 258.0), (58.0, 275.0), 52, "218 m"),
  ] {
    for (x, y) in [wall, roof] {
      for is_finger in [false, true] {
        if is_finger { tap_pixel(tab, x, y) } else { click_pixel(tab, x, y) }
        expect tab.is_visible("Lives with {housemates} other singers")
        expect tab.texts(css(".companion dd"))[0] == route
        tab.press("escape")
      }
    }
  }
}
