// Looks at the page's picture.
import shading { Vec2 }
import test_tabs { BrowserTab, TestColor, wait }
import ../../camera { Camera }
import ../../procession/legs { Leg }
import ../../procession/procession { Procession }
import ../../town/evening { Evening }
import ../../town/sites { Site }
import ./pointing { point_of }

pub fn look(tab: BrowserTab) {
  tab.set_gpu_drawing(true)
  wait(250ms)
  tab.set_gpu_drawing(false)
}

pub fn color_at(tab: BrowserTab, place: Vec2, camera: Camera = Camera {}) -> TestColor {
  point = point_of(place, camera: camera)
  tab.color_at(point.target, point.x, point.y)
}

// Whether there are several `places`, and lanterns shine at most of them.
pub fn are_mostly_bright(tab: BrowserTab, places: [Vec2]) -> Bool {
  places.size > 3 and places.count(at => is_bright(color_at(tab, at))) * 2 > places.size
}

// Any one place on a leg may be behind a roof or a snowflake, so this goes by most of five.
pub fn is_leg_trodden(tab: BrowserTab, leg: Leg) -> Bool {
  List
      .filled_by(5, k => 0.5 + F32(k) / 10)
      .count(t => is_trodden(color_at(tab, leg.curve.point(t))))
    > 2
}

// ## What things look like

pub fn is_snow(color: TestColor) -> Bool { color.b > 110 and color.b > color.r + 30 }

pub fn is_bright(color: TestColor) -> Bool { color.r > 200 and color.r > color.b }

pub fn is_trodden(color: TestColor) -> Bool { color.g > 140 and color.b > 170 }

pub fn is_white(color: TestColor) -> Bool { color.r > 170 and color.g > 170 and color.b > 170 }

pub fn is_dark(color: TestColor) -> Bool { color.b < 85 and color.r < 60 }

pub fn is_red(color: TestColor) -> Bool { color.r > 150 and color.r > color.g + 30 }

pub fn is_guide(color: TestColor) -> Bool { color.g > 200 and color.r < 130 }

// ## Where to look

pub fn site_in(street: Size, evening: Evening) -> Site {
  evening.network.drifts[street]?.site else panic("the street has no room")
}

// Where those who are still out are, this far through the walk.
pub fn places_at(evening: Evening, share_of_walk: F32) -> List<Vec2> {
  procession = Procession.of(evening)
  clock = procession.end * share_of_walk
  procession.singers
    .filter(singer => clock < singer.arrival)
    .map(singer => singer.place(procession.legs, clock))
}

// Those of an even sample of the `places` where the crowd is thick.
pub fn crowded_among(places: [Vec2], samples: Size) -> List<Vec2> {
  List
    .filled_by(samples, k => places[k * places.size / samples])
    .filter(at => places.count(other => (other - at).length() < 3) > 25)
}
