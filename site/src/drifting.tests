// The page's snowdrifts. They start from the page as it opens.
import shading { Vec2, vec2 }
import test_tabs { BrowserTab, css, wait }
import ./camera { Camera }
import ./looking { close_in, color_at, first_evening, is_white, look, open_town, wind_to }
import ./scene/night { up }
import ./town/evening { Evening, street_at }
import ./town/land { town_middle }
import ./town/sites { Site }

with test_tabs

fn site_in(street: Size, evening: Evening) -> Site {
  evening.network.drifts[street]?.site else panic("the street has no room")
}

fn street_used(tab: BrowserTab) -> Text { tab.texts(css(".stretch b"))[0] }

// From far off, its snowflake is white in the middle, and dark beyond its arms.
fn has_flake(tab: BrowserTab, site: Site) -> Bool {
  flake = site.middle() - vec2(0, 12)
  is_white(color_at(tab, flake)) and color_at(tab, flake + vec2(7.5, 0)).b < 130
}

// Whether there's a white heap all the way across the street.
fn has_heap(tab: BrowserTab, site: Site, camera: Camera) -> Bool {
  List.filled_by(5, k => site.from.mix(site.to, 0.1 + F32(k) * 0.2)).all(at => {
    [F32(0.8), 1.6, 2.4].any(height => is_white(color_at(tab, at + up * height, camera)))
  })
}

test "holding D lays one drift, which shows from far off and close up, and D clears it again" {
  set_time_limit(8m)
  (tab, evening) = (open_town(), first_evening())
  site = site_in(evening.town.street_nearest(town_middle), evening)
  expect (site.middle() - town_middle).length() < 15
  tab.press("p")
  wind_to(tab, 0)
  look(tab)
  expect not has_flake(tab, site)
  tab.key_down("d")
  for _ in 0..3 { tab.key_repeat("d") }
  tab.key_up("d")
  look(tab)
  expect has_flake(tab, site) and street_used(tab) == "9,841 m"
  camera = close_in(tab, site.middle())
  look(tab)
  expect has_heap(tab, site, camera)

  tab.press("0")
  tab.press("d")
  look(tab)
  expect not has_flake(tab, site) and street_used(tab) == "9,801 m"
}

test "close up, an untrodden street is plainly darker than the snow on each side of it" {
  set_time_limit(8m)
  (tab, evening) = (open_town(), first_evening())
  site = site_in(street_at(312, 242, evening), evening)
  camera = close_in(tab, site.middle())
  look(tab)
  for (edge, other) in [(site.from, site.to), (site.to, site.from)] {
    (street, bank) = (edge.mix(other, 0.2), edge.mix(other, -0.06))
    expect Int(color_at(tab, street, camera).b) * 5 < Int(color_at(tab, bank, camera).b) * 4
  }
}
