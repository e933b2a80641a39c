import shading { Vec2 }
import test_tabs { BrowserTab, TestColor, css, open_blank_tab, open_tab, wait }
import ./camera { Camera }
import ./town/evening { Evening }

with test_tabs

// The page's own town, so that a test knows where to look.
fn first_evening() -> Evening { Evening(state.first_seed, state.first_stretch) }

// The GPU is slow in a test, so it only draws when `look` asks it to.
fn open_town() -> BrowserTab {
  tab = open_blank_tab()
  tab.add_gpu()
  tab.resize(960, 600)
  tab.set_frame_rate(4)
  tab.visit("/")
  tab.set_gpu_drawing(false)
  tab
}

fn look(tab: BrowserTab) {
  tab.set_gpu_drawing(true)
  wait(500ms)
  tab.set_gpu_drawing(false)
}

fn color_at(tab: BrowserTab, place: Vec2, camera: Camera = Camera {}) -> TestColor {
  pixel = camera.pixel_of(place)
  tab.color_at(css("canvas"), F64(pixel.x), F64(pixel.y))
}

fn is_snow(color: TestColor) -> Bool { color.b > 130 and color.b > color.r + 30 }

fn is_dark(color: TestColor) -> Bool { color.b < 100 and color.r < 70 }

test "a dark river runs between snowy banks" {
  (tab, land) = (open_town(), first_evening().town.land)
  look(tab)
  for x in [F32(-240), 250] {
    expect is_dark(color_at(tab, land.river_at(x)))
    expect is_snow(color_at(tab, land.river_at(x) + land.downstream(x).perpendicular() * 18))
  }
}

test "a browser that has no GPU is told so" {
  tab = open_tab("/")
  wait(1s)
  expect tab.is_visible("This page needs a browser that has WebGPU.")
}
