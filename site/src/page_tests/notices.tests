// When reports and refusals come and go, and where they're put.
import test_tabs { css, wait }
import ./helpers/opening { open_paused, open_town, open_with_tool, wind_to }
import ./helpers/pointing { drag_into, east_north, press }
import ./helpers/reading { has_no_drifts, refusal, report, sentence, street_used }

with test_tabs

test "each report replaces the last, and a change of stretch, night or town removes it" {
  set_time_limit(8m)
  tab = open_with_tool()
  press(tab, east_north(312, 242))
  expect report(tab) == "Nobody goes another way." and tab.is_visible("Clear 1 drift")
  press(tab, east_north(312, 242))
  tab.click("Block Goose Bridge")
  wait(14s)
  expect report(tab) == sentence("1,142", "111 m farther", "7 m more")

  tab.press("p")
  tab.type("Extra walking accepted", "30")
  expect report(tab) == ""
  tab.click("Reopen Goose Bridge")
  wind_to(tab, 1000)
  expect report(tab) != ""
  tab.press("p")
  wait(22s)
  expect report(tab) == ""
  tab.press("d")
  expect report(tab) != ""
  tab.press("n")
  expect report(tab) == ""
}

test "a refusal says how many houses would be cut off, and changes nothing, not even the report" {
  set_time_limit(8m)
  tab = open_with_tool()
  for (east, north) in [(F32(152), F32(279)), (-340, 97)] {
    press(tab, east_north(east, north))
    expect refusal(tab) == "That street has to stay open, or 3 houses would be cut off."
    expect has_no_drifts(tab) and report(tab) == ""
    wait(6s)
    expect refusal(tab) == ""
  }

  tab.click("Open Mitten Alley")
  expect report(tab) == sentence("180", "64 m less far", "48 m less")
  press(tab, east_north(-340, 97))
  tab.click("Shut Mitten Alley")
  expect refusal(tab) == "Mitten Alley has to stay open, or 3 houses would be cut off."
  expect report(tab) == sentence("128", "38 m farther", "30 m more")
  expect street_used(tab) == "9,783 m"
  press(tab, east_north(-340, 97))
  expect refusal(tab) == ""
  tab.click("Shut Mitten Alley")
  expect tab.is_visible("Open Mitten Alley") and street_used(tab) == "9,801 m"
}

test "a report or a refusal moves aside when its place comes under it, on a phone too" {
  set_time_limit(8m)
  tab = open_town()
  (width, height) = each((960, 600), (320, 568), (568, 320))
  tab.resize(width, height)
  for name in ["Mill", "Chapel", "Ferry", "Market"] { tab.press_in("Block {name} Bridge", "enter") }
  for key in ["0", "+", "+", "+"] { tab.press(key) }
  for (notice, button) in [
    (".report", "Reopen Market Bridge"),
    (".refusal", "Block Goose Bridge"),
  ] {
    for _ in 0..2 {
      tab.press_in("Block Goose Bridge", "enter")
      wait(250ms)
      drag_into(tab, button, tab.bounding_box(css(notice)))
      expect not tab.bounding_box(css(notice)).overlaps(tab.bounding_box(button))
      expect not tab.bounding_box(css(".report")).overlaps(tab.bounding_box(css(".refusal")))
    }
  }
}

test "the report of putting the gates back keeps off each gate that moved" {
  set_time_limit(8m)
  tab = open_town()
  tab.click("Block Market Bridge")
  wait(250ms)
  usual_place = tab.bounding_box(css(".report"))
  tab.click("Open Mitten Alley")
  tab.press("+")
  drag_into(tab, each("Reopen Market Bridge", "Shut Mitten Alley"), usual_place)
  tab.click("Put back 2 gates")
  wait(250ms)
  for gate in ["Block Market Bridge", "Open Mitten Alley"] {
    expect not tab.bounding_box(css(".report")).overlaps(tab.bounding_box(gate))
  }
}

test "a second refusal gets its own five seconds, even in the same words" {
  set_time_limit(8m)
  tab = open_paused()
  tab.click("Snowdrifts")
  for point in [east_north(152, 279), east_north(-340, 97)] {
    press(tab, point)
    wait(4s)
    expect refusal(tab) == "That street has to stay open, or 3 houses would be cut off."
  }

  wait(2s)
  expect refusal(tab) == ""
}
