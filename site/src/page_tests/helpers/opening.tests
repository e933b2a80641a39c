// Opens the page, and sets it up for a test.
import test_tabs { BrowserTab, open_blank_tab, wait }
import ../../state/tonight
import ../../town/evening { Evening }

// The page's own town, so that a test knows where to look.
pub fn first_evening() -> Evening { Evening(tonight.first_seed, tonight.first_stretch) }

// The GPU is slow in a test, so it only draws when `look` asks it to.
pub fn open_town(has_touch_screen: Bool = true) -> BrowserTab {
  tab = open_blank_tab()
  tab.add_gpu()
  if has_touch_screen { tab.add_touch_screen() }
  tab.resize(960, 600)
  tab.set_frame_rate(4)
  tab.visit("/")
  tab.set_gpu_drawing(false)
  wait(500ms)
  tab
}

pub fn open_paused(width: Int = 960, height: Int = 600) -> BrowserTab {
  tab = open_town()
  tab.resize(width, height)
  tab.press("p")
  wait(250ms)
  tab
}

pub fn open_with_tool() -> BrowserTab {
  tab = open_town()
  tab.click("Snowdrifts")
  tab
}

pub fn wind_to(tab: BrowserTab, thousandths: Int) {
  tab.type("Time of the evening", "{thousandths}")
}

// That's as many as can be moved.
pub fn move_sixteen_gates(tab: BrowserTab) {
  for gate in first_evening().town.gates {
    verb = if gate.kind == :bridge { "Block" } else { "Open" }
    if gate.name != "Ferry Bridge" { tab.press_in("{verb} {gate.name}", "enter") }
  }
}
