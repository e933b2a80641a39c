// Looks at the page's picture.
import shading { Vec2 }
import test_tabs { BrowserTab, TestColor, wait }
import ../../camera { Camera }
import ./pointing { point_of }

pub fn look(tab: BrowserTab) {
  tab.set_gpu_drawing(true)
  wait(250ms)
  tab.set_gpu_drawing(false)
}

pub fn color_at(tab: BrowserTab, place: Vec2, camera: Camera = Camera {}) -> TestColor {
  point = point_of(place, camera: camera)
  tab.color_at(point.target, point.x, point.y)
}

// ## What things look like

pub fn is_snow(color: TestColor) -> Bool { color.b > 110 and color.b > color.r + 30 }

pub fn is_bright(color: TestColor) -> Bool { color.r > 200 and color.r > color.b }

pub fn is_trodden(color: TestColor) -> Bool { color.g > 140 and color.b > 170 }

pub fn is_white(color: TestColor) -> Bool { color.r > 170 and color.g > 170 and color.b > 170 }

pub fn is_dark(color: TestColor) -> Bool { color.b < 85 and color.r < 60 }

pub fn is_red(color: TestColor) -> Bool { color.r > 150 and color.r > color.g + 30 }

pub fn is_guide(color: TestColor) -> Bool { color.g > 200 and color.r < 130 }
