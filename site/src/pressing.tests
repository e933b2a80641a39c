// Presses of the buttons that are doubled, or that turn into drags.
import test_tabs { BrowserTab, css, wait }
import ./looking { click_pixel, has_tool, middle_of, open_paused, report, sentence, street_used }

with test_tabs

fn changes(tab: BrowserTab) -> List<Text> { tab.texts(css(".changes button")) }

test "a double click on Clear 1 drift lays no other, and a click there a second later does" {
  set_time_limit(8m)
  tab = open_paused()
  tab.click("Snowdrifts")
  click_pixel(tab, 430, 310)
  (x, y) = middle_of(tab.bounding_box("Clear 1 drift"))
  tab.double_click("Clear 1 drift")
  expect changes(tab) == ["Snowdrifts"] and street_used(tab) == "9,801 m" and has_tool(tab)
  expect report(tab) == sentence("4,566", "23 m less far", "73 m more")
  wait(1s)
  click_pixel(tab, x, y)
  expect changes(tab) == ["Snowdrifts", "Clear 1 drift"] and street_used(tab) == "9,763 m"
}

test "a double click on Put back 1 gate lays no drift" {
  set_time_limit(8m)
  tab = open_paused()
  tab.click("Snowdrifts")
  tab.click("Block Goose Bridge")
  tab.double_click("Put back 1 gate")
  expect tab.is_visible("Block Goose Bridge")
  expect changes(tab) == ["Snowdrifts"] and street_used(tab) == "9,801 m"
  expect report(tab) == sentence("1,142", "111 m less far", "7 m less")
}
