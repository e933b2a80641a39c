// The controls fade when they're left alone, and come back when the viewer does anything.
import test_tabs { BoundingBox, BrowserTab, css, wait }
import ./helpers/opening { open_town }
import ./helpers/pointing { Point, middle_of, move_mouse, pixel, press }
import ./helpers/reading { are_gates_as_new, is_faded }

with test_tabs

test "the controls fade when they're left alone, and a key brings them back" {
  set_time_limit(8m)
  tab = open_town()
  wait(10s)
  expect not is_faded(tab)
  wait(3s)
  expect is_faded(tab)
  tab.press("p")
  expect not is_faded(tab) and tab.is_visible("Play")
}

test "whatever the viewer does wakes the controls" {
  set_time_limit(8m)
  tab = open_town()
  tab.hover(css("canvas"))
  expect_to_wake(tab, () => tab.scroll_by(css("canvas"), 0, -100))
  expect_to_wake(tab, () => move_mouse(tab, pixel(20, 200).on_town()))
  tab.pointer_down()
  expect_to_wake(tab, () => tab.pointer_up())
  expect_to_wake(tab, () => tab.press("-"))
  expect_to_wake(tab, () => tab.focus("Extra walking accepted"))
  expect_to_wake(tab, () => tab.press("right"))
}

fn expect_to_wake(tab: BrowserTab, act: fn()) {
  wait(13s)
  expect is_faded(tab)
  act()
  expect not is_faded(tab)
}

// The town is there, since the control that has this box is hidden.
fn near_left_end(box: BoundingBox) -> Point { pixel(box.x + 12, box.y + box.height / 2).on_town() }

test "the touch that wakes the controls doesn't press the hidden button under it" {
  set_time_limit(8m)
  tab = open_town()
  (button, figures) = (tab.bounding_box("New town"), tab.texts(css(".stretch b")))
  wait(16s)
  press(tab, near_left_end(button), by: :finger)
  wait(250ms)
  expect not is_faded(tab) and tab.texts(css(".stretch b")) == figures
}

test "a touch on the town presses nothing, whichever control then comes up under the finger" {
  set_time_limit(8m)
  tab = open_town()
  tab.click("Pause")
  targets = [
    "Block Mill Bridge",
    "Zoom in",
    "Snowdrifts",
    "Extra walking accepted",
    "Time of the evening",
    "Play",
  ]
  figures = tab.texts(css(".stretch, .census"))
  for box in targets.map(target => tab.bounding_box(target)) {
    wait(13s)
    press(tab, near_left_end(box), by: :finger)
    wait(250ms)
    expect tab.count(css("[aria-label^=Block], [aria-label=Play], [aria-pressed=false]")) == 7
    expect tab.texts(css(".stretch, .census")) == figures and tab.is_disabled("Zoom out")
  }

  // A companion's card can come up over the house that was touched, as at this end of its button.
  tab.press("w")
  button = tab.bounding_box("Stand back")
  tab.click("Say good night")
  press(tab, near_left_end(button).moved(160, 0), by: :finger)
  wait(250ms)
  expect tab.is_visible("Walk along")
}

test "Put back 1 gate fades with the other controls, and the touch that wakes them doesn't press it" {
  set_time_limit(8m)
  tab = open_town()
  tab.click("Block Goose Bridge")
  box = tab.bounding_box("Put back 1 gate")
  wait(16s)
  expect tab.count(css(".idle .dock .put-back")) == 1
  press(tab, middle_of(box).on_town(), by: :finger)
  wait(250ms)
  expect not is_faded(tab) and tab.is_visible("Put back 1 gate")
  tab.tap("Put back 1 gate")
  expect are_gates_as_new(tab)
}
