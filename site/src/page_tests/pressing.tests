// Presses of the buttons that are doubled, or that turn into drags.
import test_tabs { BrowserTab, css, wait }
import ./helpers/opening { open_paused }
import ./helpers/pointing { Point, Pointer, drag, middle_of, pixel, press }
import ./helpers/reading { has_card, has_tool, readings, refusal, report, sentence, street_used }

with test_tabs

fn changes(tab: BrowserTab) -> List<Text> { tab.texts(css(".changes button")) }

test "a double click on Clear 1 drift lays no other, and a click there a second later does" {
  set_time_limit(8m)
  tab = open_paused()
  tab.click("Snowdrifts")
  press(tab, pixel(430, 310))
  middle = middle_of(tab.bounding_box("Clear 1 drift"))
  tab.double_click("Clear 1 drift")
  expect changes(tab) == ["Snowdrifts"] and street_used(tab) == "9,801 m" and has_tool(tab)
  expect report(tab) == sentence("4,566", "23 m less far", "73 m more")
  wait(1s)
  press(tab, middle)
  expect changes(tab) == ["Snowdrifts", "Clear 1 drift"] and street_used(tab) == "9,763 m"
}

test "a double click on Put back 1 gate lays no drift" {
  set_time_limit(8m)
  tab = open_paused()
  tab.click("Snowdrifts")
  tab.click("Block Goose Bridge")
  tab.double_click("Put back 1 gate")
  expect tab.is_visible("Block Goose Bridge")
  expect changes(tab) == ["Snowdrifts"] and street_used(tab) == "9,801 m"
  expect report(tab) == sentence("1,142", "111 m less far", "7 m less")
}

// There's a drift and a moved gate, and `button` is on the page.
fn prepare(tab: BrowserTab, button: Str, wants_tool: Bool) {
  wait(1s)
  if has_card(tab) { tab.press_in("Say good night", "enter") }
  if not tab.is_visible("Clear 1 drift") { tab.press("d") }
  if not tab.is_visible("Put back 1 gate") { tab.press_in("Block Goose Bridge", "enter") }
  if has_tool(tab) != wants_tool { tab.press_in("Snowdrifts", "enter") }
  if not tab.is_visible(button) { tab.press("h") }
}

// The second press is slow and a little off. In a small window, another control may be there by
// then.
test "a double click or tap on any button that goes away does just what one press does" {
  set_time_limit(8m)
  (width, height) = each((960, 600), (320, 568), (320, 320))
  tab = open_paused(width, height)
  tab.press("0")
  for button in ["Clear 1 drift", "Put back 1 gate", "Say good night"] {
    for wants_tool in [true, false] {
      prepare(tab, button, wants_tool)
      middle = middle_of(tab.bounding_box(button))
      press(tab, middle)
      after_one = readings(tab)
      expect not tab.is_visible(button)
      for (pointer, slip) in [(Pointer.mouse, 2.0), (:finger, 10.0)] {
        prepare(tab, button, wants_tool)
        press(tab, middle, by: pointer)
        wait(500ms)
        press(tab, middle.moved(-slip, slip), by: pointer)
        expect readings(tab) == after_one
      }
    }
  }
}

test "a button that stays takes both presses, and a quick click elsewhere goes to the town" {
  set_time_limit(8m)
  tab = open_paused()
  tab.double_click("Snowdrifts")
  expect not has_tool(tab)
  for _ in 0..3 { tab.tap("Snowdrifts") }
  expect has_tool(tab)
  press(tab, pixel(430, 310))
  tab.click("Clear 1 drift")
  press(tab, pixel(430, 310))
  expect street_used(tab) == "9,728 m"
}

fn place_of_town(tab: BrowserTab) -> Point { middle_of(tab.bounding_box("Block Mill Bridge")) }

test "a mouse drag from a gate's button moves the town as one from the ground does, and no gate" {
  set_time_limit(8m)
  tab = open_paused()
  tab.press("+")
  drag(tab, pixel(600, 100), [pixel(700, 300)])
  from_ground = place_of_town(tab)
  for key in ["0", "+"] { tab.press(key) }
  expect place_of_town(tab) != from_ground

  gate = middle_of(tab.bounding_box("Block Goose Bridge"))
  drag(tab, gate, [gate.moved(100, 200)])
  expect place_of_town(tab) == from_ground
  expect report(tab) == "" and street_used(tab) == "9,801 m"
  tab.click("Block Goose Bridge")
  expect street_used(tab) == "9,808 m"
}

test "a press on a gate moves the gate or the camera but never both, however far it slips" {
  set_time_limit(8m)
  (pointer, gate) = (each(Pointer.mouse, :finger), css("[aria-label$='Market Bridge']"))
  tab = open_paused()
  tab.click("Snowdrifts")
  for slip in [0.0, 1, 2, 4, 6, 9, 12, 16, 40, 300] {
    for key in ["0", "+"] { tab.press(key) }
    (label, town) = (tab.name_of(gate), place_of_town(tab))
    start = middle_of(tab.bounding_box(gate))
    drag(tab, start, [start.moved(-slip, slip)], by: pointer)
    (has_moved_gate, has_moved_town) = (tab.name_of(gate) != label, place_of_town(tab) != town)
    expect not (has_moved_gate and has_moved_town) and not tab.is_visible("Clear 1 drift")
    if slip <= 2 { expect has_moved_gate }
    if slip >= 12 { expect has_moved_town }

    // The keyboard works whatever the pointer did last.
    before_key = tab.name_of(gate)
    tab.press_in(gate, "enter")
    expect tab.name_of(gate) != before_key
  }

  // Nor is it a press if it comes back to where it started, or if the town can't move.
  tab.press("0")
  (label, box) = (tab.name_of(gate), tab.bounding_box(gate))
  middle = Point { target: gate, x: box.width / 2, y: box.height / 2 }
  drag(tab, middle, [middle_of(box).moved(50, 0), middle_of(box)], by: pointer)
  expect tab.name_of(gate) == label
}

test "a press lays no drift if its button goes before it's let go" {
  set_time_limit(8m)
  tab = open_paused()
  tab.click("Snowdrifts")
  for gate in 0..5 {
    middle = middle_of(tab.bounding_boxes(css(".gate.alley"))[gate])
    tab.finger_down(middle.target, middle.x, middle.y)
    tab.press("n")
    tab.finger_up()
    expect not tab.is_visible("Clear 1 drift") and refusal(tab) == ""
  }
}
