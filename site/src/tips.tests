import test_tabs { BrowserTab, css, role, wait }
import ./looking { open_town, wind_to }

with test_tabs

fn tip(tab: BrowserTab) -> Text { tab.texts(role(:tooltip)).join("|") }

fn is_faded(tab: BrowserTab) -> Bool { tab.count(css("main.idle")) == 1 }

// On a touch screen, a mouse brings up no tips.
fn open_at_end_of_evening() -> BrowserTab {
  tab = open_town(has_touch_screen: false)
  wind_to(tab, 1000)
  tab
}

fn tab_to_goose_bridge(tab: BrowserTab) {
  tab.focus("Block Mill Bridge")
  tab.press("tab")
  wait(500ms)
}

test "a focused gate's tip goes when the controls fade, and comes back with the night's count" {
  set_time_limit(8m)
  tab = open_at_end_of_evening()
  tab_to_goose_bridge(tab)
  expect tip(tab) == "Block Goose Bridge (1,142 go this way)"
  wait(40s)
  expect is_faded(tab) and tip(tab) == ""
  tab_to_goose_bridge(tab)
  expect tip(tab) == "Block Goose Bridge (1,676 go this way)"
}

test "a gate's tip follows the night, under a mouse that keeps moving" {
  set_time_limit(8m)
  tab = open_at_end_of_evening()
  for second in 0..25 {
    tab.point_at("Block Goose Bridge", F64(12 + second % 2), 13)
    wait(1s)
    if second == 0 { expect tip(tab) == "Block Goose Bridge (1,142 go this way)" }
  }

  expect tip(tab) == "Block Goose Bridge (1,676 go this way)"
}
