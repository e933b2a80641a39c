// The course of a night, and what lasts into the next.
import shading { vec2 }
import test_tabs { BrowserTab, becomes_true, css, wait }
import ../procession/procession { Procession }
import ./helpers/looking { color_at, is_bright, is_leg_trodden, is_snow, look }
import ./helpers/opening { first_evening, open_paused, open_town, wind_to }
import ./helpers/pointing { pixel, press }
import ./helpers/reading { has_tool, report, street_used }

with test_tabs

fn census(tab: BrowserTab) -> List<Int> {
  tab.texts(css(".census dd")).filter_map(figure => figure.replace(",", "").to_int())
}

test "the census follows the crowd from the square, through the streets, and home" {
  set_time_limit(8m)
  tab = open_town()
  expect tab.texts(css(".census dt")) == ["In the square", "Walking", "Home"]
  expect census(tab).sum() == 20_000 and census(tab)[0] > census(tab)[1] > census(tab)[2]
  wait(30s)
  expect census(tab).sum() == 20_000 and census(tab)[1] > census(tab)[2] > census(tab)[0]
  wind_to(tab, 990)
  expect census(tab)[1] > 0
  expect becomes_true(5s, () => census(tab) == [0, 0, 20_000])
}

test "the evening can be paused and wound to any moment" {
  set_time_limit(8m)
  tab = open_town()
  tab.click("Pause")
  before = census(tab)
  wait(2s)
  expect census(tab) == before
  wind_to(tab, 1000)
  expect census(tab) == [0, 0, 20_000]
  wind_to(tab, 0)
  expect census(tab) == [20_000, 0, 0]
  tab.click("Play")
  wait(10s)
  expect census(tab)[1] > 0
}

test "fresh snow covers the footprints, and the next night keeps the viewer's choices" {
  set_time_limit(8m)
  tab = open_town()
  tab.click("Block Mill Bridge")
  wind_to(tab, 1000)
  figures = tab.texts(css(".stretch b"))
  wait(20s)
  look(tab)
  trunks = Procession.of(first_evening()).legs.filter(leg => leg.singers > 3000 and leg.start == 0)
  expect trunks.size > 0 and trunks.all(leg => is_snow(color_at(tab, leg.curve.point(0.7))))
  expect not trunks.any(leg => is_leg_trodden(tab, leg))

  wait(9s)
  look(tab)
  expect census(tab) == [20_000, 0, 0] and is_bright(color_at(tab, vec2(-18, 0)))
  expect tab.is_visible("Reopen Mill Bridge") and tab.texts(css(".stretch b")) != figures
}

test "a new town plays, keeps the stretch and the tool, and has no drift, moved gate or report" {
  set_time_limit(8m)
  tab = open_paused()
  tab.type("Extra walking accepted", "60")
  tab.click("Snowdrifts")
  press(tab, pixel(430, 310))
  tab.click("Block Goose Bridge")
  expect street_used(tab) == "9,046 m" and report(tab) != ""
  tab.click("New town")
  expect tab.texts(css(".stretch output")) == ["60%"] and has_tool(tab) and tab.is_visible("Pause")
  expect report(tab) == "" and tab.texts(css(".changes button")) == ["Snowdrifts"]
}
