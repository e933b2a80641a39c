// The page's snowdrifts. They start from the page as it opens.
import shading { vec2 }
import test_tabs { BoundingBox, BrowserTab, css, wait }
import ../camera { Camera }
import ../scene/night { up }
import ../town/evening { Evening }
import ../town/land { town_middle }
import ../town/sample_evenings { street_at }
import ../town/sites { Site }
import ./helpers/looking {
  are_mostly_bright, color_at, crowded_among, is_trodden, is_white, look, places_at, site_in,
}
import ./helpers/opening { first_evening, open_town, open_with_tool, wind_to }
import ./helpers/pointing { close_in, drag, east_north, move_mouse, point_of, press }
import ./helpers/reading {
  has_card, has_no_drifts, has_tool, refusal, report, sentence, street_used,
}

with test_tabs

// From far off, its snowflake is white in the middle, and dark beyond its arms.
fn has_flake(tab: BrowserTab, site: Site) -> Bool {
  flake = site.middle()
  is_white(color_at(tab, flake)) and color_at(tab, flake + vec2(7.5, 0)).b < 130
}

// Whether there's a white heap all the way across the street.
fn has_heap(tab: BrowserTab, site: Site, camera: Camera) -> Bool {
  List.filled_by(5, k => site.from.mix(site.to, 0.1 + F32(k) * 0.2)).all(at => {
    [F32(0.8), 1.6, 2.4].any(height => is_white(color_at(tab, at + up * height, camera)))
  })
}

test "holding D lays one drift, which shows from far off and close up, and D clears it again" {
  set_time_limit(8m)
  (tab, evening) = (open_town(), first_evening())
  site = site_in(evening.town.street_nearest(town_middle), evening)
  expect (site.middle() - town_middle).length() < 15
  tab.press("p")
  wind_to(tab, 0)
  look(tab)
  expect not has_flake(tab, site)
  tab.key_down("d")
  for _ in 0..3 { tab.key_repeat("d") }
  tab.key_up("d")
  look(tab)
  expect has_flake(tab, site) and street_used(tab) == "9,841 m"
  camera = close_in(tab, site.middle())
  look(tab)
  expect has_heap(tab, site, camera)

  tab.press("0")
  tab.press("d")
  look(tab)
  expect not has_flake(tab, site) and street_used(tab) == "9,801 m"
}

test "a click lays a drift and picks no house, no footprints lead up to it, and a tap clears it" {
  set_time_limit(8m)
  (tab, evening) = (open_with_tool(), first_evening())
  site = site_in(street_at(-48, 30, evening), evening)
  press(tab, east_north(-48, 30))
  expect street_used(tab) == "9,728 m" and not has_card(tab)
  expect report(tab) == sentence("4,566", "23 m farther", "73 m less")
  tab.press("escape")
  tab.press("p")
  wind_to(tab, 1000)
  wait(8s)
  camera = close_in(tab, site.middle())
  look(tab)
  expect has_heap(tab, site, camera)
  along = (site.to - site.from).normalize_or_zero().perpendicular()
  beside = List.filled_by(40, k => {
    site.from.mix(site.to, F32(k / 2 + 2) / 24) + along * (if k % 2 == 0 { F32(5) } else { -5 })
  })

  // A few may be snowflakes.
  expect beside.count(at => is_trodden(color_at(tab, at, camera))) < 3

  tab.press("0")
  tab.click("Snowdrifts")
  press(tab, east_north(-48, 30), by: :finger)
  expect street_used(tab) == "9,801 m" and has_no_drifts(tab)
  expect report(tab) == sentence("4,566", "23 m less far", "73 m more")
}

test "a button counts the drifts and clears them, and they last until then or a new town" {
  set_time_limit(8m)
  tab = open_with_tool()
  expect has_no_drifts(tab)
  press(tab, east_north(135, 49))
  expect tab.is_visible("Clear 1 drift")
  press(tab, east_north(-48, 30))
  expect tab.texts(css(".stretch b"))[..2] == ["9,753 m", "2,425 m"]
  tab.click("Clear 2 drifts")
  expect has_no_drifts(tab) and street_used(tab) == "9,801 m"
  expect report(tab) == sentence("8,383", "22 m less far", "48 m more")

  press(tab, east_north(-48, 30))
  tab.type("Extra walking accepted", "60")
  figures = tab.texts(css(".stretch b"))
  wind_to(tab, 1000)
  wait(22s)
  expect tab.texts(css(".stretch b")) != figures and tab.is_visible("Clear 1 drift")
  tab.press("n")
  expect has_no_drifts(tab)
}

test "dragging and pinching lay no drift, and nor does a tap once the controls have faded" {
  set_time_limit(8m)
  tab = open_with_tool()
  drag(tab, east_north(-68, 30), [east_north(-48, 30)])
  _ = close_in(tab, vec2(-48, -30))
  expect has_tool(tab) and has_no_drifts(tab) and tab.is_enabled("Zoom out")
  tab.press("0")
  wait(13s)
  press(tab, east_north(-48, 30), by: :finger)
  expect not has_tool(tab) and has_no_drifts(tab)
}

test "its button or Escape puts the tool away, and a companion stays, with a card that follows" {
  set_time_limit(8m)
  (tab, before) = (open_town(), first_evening())
  var after = copy before
  after.toggle_drift(street_at(-48, 30, before))
  index = List.filled_by(before.houses.size, k => k).first_where(k => {
    before.households[k] > 0
      and before.journey_to(k).shortest_meters != after.journey_to(k).shortest_meters
      and before.houses[k].at.x < -300
  }) else panic("nobody has farther to go")

  press(tab, point_of(before.houses[index].at - vec2(0, 3)))
  tab.click("Snowdrifts")
  press(tab, east_north(-48, 30))
  journey = after.journey_to(index)
  expect tab.texts(css(".companion dd")) == ["{journey.meters} m", "{journey.shortest_meters} m"]

  tab.press("escape")
  expect not has_tool(tab) and has_card(tab)
  tab.press("escape")
  expect not has_card(tab)
  tab.press_in("Snowdrifts", "enter")
  wait(1s)
  expect has_tool(tab)
  tab.press("escape")
  expect not has_tool(tab)
  tab.click("Snowdrifts")
  tab.click("Snowdrifts")
  press(tab, east_north(135, 49))
  expect not has_tool(tab) and tab.is_visible("Clear 1 drift")
}

test "with the tool in hand, the streets are traced, and the one under the pointer is marked" {
  set_time_limit(8m)
  (tab, evening) = (open_town(), first_evening())
  town = evening.town
  middles = [(312, 242), (152, 279), (-340, 97)].map(
    ((east, north)) => town.middle_of(town.streets[street_at(F32(east), F32(north), evening)])
  )
  move_mouse(tab, east_north(-340, 97))
  look(tab)
  plain = middles.map(at => color_at(tab, at))
  tab.click("Snowdrifts")
  move_mouse(tab, east_north(-340, 97))
  look(tab)
  for k, at in middles {
    color = color_at(tab, at)
    expect Int(color.r) > Int(plain[k].r) + 40 and (color.g > color.b) == (k == 2)
  }

  tab.hover("New town")
  look(tab)
  expect color_at(tab, middles[2]).g < color_at(tab, middles[2]).b
}

test "a bridge, an alley, the square and the forest take no drift" {
  set_time_limit(8m)
  (tab, town) = (open_with_tool(), first_evening().town)
  for (east, north) in [(F32(0), F32(0)), (0, 40), (-460, 200)] {
    press(tab, east_north(east, north))
  }

  expect refusal(tab) == ""
  for gate in [town.gates[0], town.gates[5]] {
    middle = town.middle_of(town.streets[gate.street])
    press(tab, point_of(middle))
    expect refusal(tab) == "{gate.name} takes no drifts, but has a button of its own."
  }

  expect has_no_drifts(tab) and report(tab) == "" and not has_card(tab)
}

// The streets that are under a control are passed over.
test "with a drift tried in street after street, the lanterns take their long ways home" {
  set_time_limit(15m)
  var evening = Evening(2, 0)
  tab = open_with_tool()
  tab.click("Pause")
  tab.type("Extra walking accepted", "0")
  controls = tab.bounding_boxes(css(".gate, .panel, .zoom button"))
    + [BoundingBox { ..tab.bounding_box("Snowdrifts"), width: 260 }]
  for street in 0..evening.town.streets.size {
    point = point_of(evening.place_of(street))
    near = BoundingBox { x: point.x - 4, y: point.y - 4, width: 8, height: 8 }
    if controls.any(box => box.overlaps(near)) { continue }
    evening.toggle_drift(street) catch _ { continue }
    press(tab, point)
  }

  count = evening.drifted_streets().size
  expect count > 120 and tab.is_visible("Clear {count} drifts")
  expect street_used(tab) == "{evening.routes.meters_used().with_commas()} m"

  tab.press("escape")
  wind_to(tab, 500)
  wait(2s)
  look(tab)
  expect are_mostly_bright(tab, crowded_among(places_at(evening, 0.5), 100))
}
