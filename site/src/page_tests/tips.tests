// The tips that come up beside the controls.
import test_tabs { BrowserTab, role, wait }
import ../town/evening { Evening }
import ../town/land { town_middle }
import ../town/network { piece_of }
import ./helpers/opening { first_evening, open_town, wind_to }
import ./helpers/pointing { move_mouse, pixel }
import ./helpers/reading { is_faded }

with test_tabs

fn tip(tab: BrowserTab) -> Text { tab.texts(role(:tooltip)).join("|") }

// On a touch screen, a mouse brings up no tips.
fn open_at_end_of_evening() -> BrowserTab {
  tab = open_town(has_touch_screen: false)
  wind_to(tab, 1000)
  tab
}

fn tab_to_goose_bridge(tab: BrowserTab) {
  tab.focus("Block Mill Bridge")
  tab.press("tab")
  wait(500ms)
}

test "a focused gate's tip goes when the controls fade, and comes back with the night's count" {
  set_time_limit(8m)
  tab = open_at_end_of_evening()
  tab_to_goose_bridge(tab)
  expect tip(tab) == "Block Goose Bridge (1,142 go this way)"
  wait(40s)
  expect is_faded(tab) and tip(tab) == ""
  tab_to_goose_bridge(tab)
  expect tip(tab) == "Block Goose Bridge (1,676 go this way)"
}

test "a gate's tip follows the night, under a mouse that keeps moving" {
  set_time_limit(8m)
  tab = open_at_end_of_evening()
  for second in 0..25 {
    tab.point_at("Block Goose Bridge", F64(12 + second % 2), 13)
    wait(1s)
    if second == 0 { expect tip(tab) == "Block Goose Bridge (1,142 go this way)" }
  }

  expect tip(tab) == "Block Goose Bridge (1,676 go this way)"
}

test "no control's tip outlasts the controls, whether the focus or the mouse brought it up" {
  set_time_limit(8m)
  tab = open_town(has_touch_screen: false)
  tab.press("p")
  for control in ["Snowdrifts", "Play", "Walk with someone", "New town", "Block Mill Bridge"] {
    for is_by_mouse in [true, false] {
      tab.press("0")
      if is_by_mouse { tab.hover(control) } else { tab.focus(control) }
      wait(500ms)
      expect tip(tab).starts_with(tab.attribute(control, "data-tip") else "?")
      wait(12s)
      expect is_faded(tab) and tip(tab) == ""
      move_mouse(tab, pixel(20, 200).on_town())
    }
  }
}

// Follows each household back to the square.
fn tip_for_goose_bridge(evening: Evening) -> Text {
  var singers = 0
  for house, household in evening.households {
    var corner = evening.network.doorsteps[house]
    while evening.routes.ways[corner]?.last is some(step) {
      if step.piece == piece_of(evening.town.gates[1]) { singers += household }
      corner = step.from
    }
  }

  "Block Goose Bridge ({singers.with_commas()} go this way)"
}

// A press or a key would hide the tip, so the changes come as they do from a screen reader.
test "whatever changes the routes under a gate's tip, it has their count" {
  set_time_limit(8m)
  var evening = first_evening()
  tab = open_at_end_of_evening()
  tab.press("p")
  tab.press("d")
  evening.toggle_drift(evening.town.street_nearest(town_middle))
  if each(false, true) { tab.hover("Block Goose Bridge") } else { tab_to_goose_bridge(tab) }
  wait(500ms)
  expect tip(tab) == tip_for_goose_bridge(evening)

  evening.toggle_gate(copy evening.town.gates[2])
  expect_tip_to_follow(tab, "Block Market Bridge", evening)
  evening.put_gates_back()
  expect_tip_to_follow(tab, "Put back 1 gate", evening)
  evening.clear_drifts()
  expect_tip_to_follow(tab, "Clear 1 drift", evening)
}

fn expect_tip_to_follow(tab: BrowserTab, button: Str, evening: Evening) {
  exact = tip_for_goose_bridge(evening)
  tab.fire_event(button, "click")
  expect tip(tab) == "" or tip(tab) == exact
  wait(500ms)
  expect tip(tab) == exact
}

test "a press on a gate still hides its tip" {
  set_time_limit(8m)
  tab = open_at_end_of_evening()
  tab_to_goose_bridge(tab)
  tab.press("enter")
  wait(1s)
  expect tab.is_visible("Reopen Goose Bridge") and tip(tab) == ""
  tab.hover("Block Mill Bridge")
  wait(1s)
  expect tip(tab) == "Block Mill Bridge (164 go this way)"
  tab.click("Block Mill Bridge")
  wait(1s)
  expect tip(tab) == ""
}
