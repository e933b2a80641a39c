// How the panels are laid out, in windows of at least 320 pixels each way.
import random
import test_tabs { BrowserTab, css, wait }
import ./helpers/opening { move_sixteen_gates, open_paused, open_town }
import ./helpers/pointing { Point, pixel, press }
import ./helpers/reading { has_tool, is_within, street_used }

with test_tabs

// What's wrong with the panels that show, the words, and their controls.
fn faults(tab: BrowserTab) -> List<Text> {
  window = tab.bounding_box(css("canvas"))
  panels = tab.bounding_boxes(css(".panel, .census, .title, .zoom button, .changes button"))
  controls = tab.bounding_boxes(css(".panel :is(button, input)"))
  var faults = List<Text>()

  // A control mustn't even touch the edge of its panel.
  for (boxes, margin) in [(panels, 0.0), (controls, 1.0)] {
    for k, box in boxes {
      place = "in {window.width} by {window.height}, the box at {box.x}, {box.y}"
      is_in_panel = panels.any(panel => is_within(box, panel, margin: margin))
      if not is_within(box, window) { faults.push("{place} leaves the window") }
      if not is_in_panel { faults.push("{place} leaves its panel") }
      if boxes[..k].any(other => other.overlaps(box)) { faults.push("{place} lies over another") }
    }
  }

  faults
}

// Those on each side of the sizes at which the layout changes, and some others.
fn windows() -> List<(Int, Int)> {
  var rng = random.new(1)
  heights = [320, 440, 441, 480, 481, 540, 541, 701]
  [320, 360, 481, 567, 568, 700, 701, 761].flat_map(width => heights.map(height => (width, height)))
    + List.filled_by(40, _ => (320 + rng.below(480), 320 + rng.below(300)))
}

test "in any window from 320 pixels up, the panels fit, and only a card takes a control's place" {
  set_time_limit(8m)
  tab = open_town(has_touch_screen: each(false, true))
  for key in ["p", "d"] { tab.press(key) }
  move_sixteen_gates(tab)
  tab.type("Extra walking accepted", "0")
  for (key, wants_card) in [("w", true), ("escape", false)] {
    tab.press(key)
    for (width, height) in windows() {
      tab.resize(width, height)
      expect faults(tab) == [] and tab.is_visible("Say good night") == wants_card
      if not wants_card or height > 440 {
        expect tab.bounding_boxes(css(".dock :is(.panel, .changes) :is(button, input)")).size == 8
      }
    }
  }
}

const common_windows = [
  (390, 800), (320, 568), (568, 320), (667, 375), (740, 360), (844, 390), (710, 900), (768, 1024),
  (900, 320), (1280, 720),
]

test "in common windows, every panel shows and fits, and a report keeps clear of them" {
  set_time_limit(8m)
  tab = open_town()
  tab.press("d")
  has_moved_gate = each(false, true)
  if has_moved_gate { tab.click("Block Goose Bridge") }
  tab.click("Walk with someone")
  for (width, height) in common_windows {
    tab.resize(width, height)
    wait(250ms)
    expect faults(tab) == [] and tab.bounding_boxes(css(".panel, .census, .title")).size == 5
    expect tab.is_visible("Put back 1 gate") == has_moved_gate
    report = tab.bounding_box(css(".report"))
    expect not tab.bounding_boxes(css(".panel, .dock button")).any(box => box.overlaps(report))
  }
}

test "on a phone that's on its side, a companion's card leaves the slider clear" {
  set_time_limit(8m)
  tab = open_town()
  tab.resize(667, 375)
  tab.click("Walk with someone")
  expect faults(tab) == [] and tab.bounding_boxes(css(".companion, .stretch")).size == 2
}

test "on a phone, the longest label keeps to one row with the drifts' buttons" {
  set_time_limit(8m)
  tab = open_town()
  tab.press("p")
  tab.press("d")
  move_sixteen_gates(tab)
  for (width, height) in [(320, 568), (568, 320)] {
    tab.resize(width, height)
    wait(250ms)
    (own, other) = (tab.bounding_box("Put back 16 gates"), tab.bounding_box("Clear 1 drift"))
    panel = tab.bounding_box(css(".stretch"))
    expect own.y == other.y and own.height == other.height
    expect other.x + other.width < own.x and own.x + own.width < panel.x + panel.width + 1
    expect not tab.overflows_horizontally("Put back 16 gates")
  }
}

test "on a short phone, a companion's card leaves the button clear, and the title comes back" {
  set_time_limit(8m)
  tab = open_town()
  tab.resize(320, 480)
  tab.press("d")
  tab.press_in("Block Goose Bridge", "enter")
  tab.click("Walk with someone")
  expect faults(tab) == [] and tab.is_visible("Put back 1 gate")
  expect not tab.is_visible("Walk Everyone Home")
  tab.click("Say good night")
  expect tab.is_visible("Walk Everyone Home")
}

test "in a small window the card can be closed, and then every control can be pressed" {
  set_time_limit(8m)
  tab = open_paused()
  tab.press("d")
  tab.click("Block Goose Bridge")
  tab.press("w")
  (width, height) = each((480, 320), (360, 360), (320, 320))
  tab.resize(width, height)
  wait(250ms)
  expect faults(tab) == []
  tab.click("Say good night")
  wait(1s)
  expect faults(tab) == [] and tab.is_visible("Walk Everyone Home") and tab.is_visible("Walking")

  for button in ["Snowdrifts", "Clear 1 drift", "Put back 1 gate"] {
    tab.click(button)
    wait(1s)
  }

  expect has_tool(tab) and street_used(tab) == "9,801 m"
  for slider in ["Extra walking accepted", "Time of the evening"] {
    press(tab, Point { target: slider, x: 2, y: tab.bounding_box(slider).height / 2 })
    expect tab.value(slider) == "0"
  }

  before = street_used(tab)
  tab.click("New town")
  expect street_used(tab) != before
  for button in ["Pause", "Walk with someone"] { tab.click(button) }
  expect tab.is_visible("Play") and tab.is_visible("Stand back") and faults(tab) == []
}

test "the zoom buttons show only in a window that's over 760 pixels wide" {
  set_time_limit(8m)
  tab = open_paused(761, 600)
  expect tab.is_visible("Zoom in")
  tab.resize(760, 600)
  expect not tab.is_visible("Zoom in")
}

test "each layout puts the card in its place, and hides what there's no room for" {
  set_time_limit(8m)
  tab = open_paused()
  tab.press("d")
  tab.click("Block Goose Bridge")
  press(tab, pixel(360, 150))
  layouts: List<((Int, Int), (F64, F64, F64), Bool, F64?)> = [
    ((960, 600), (694, 84, 250), true, 300),
    ((390, 844), (8, 114, 374), true, 374),
    ((667, 375), (359, 58, 300), true, 300),
    ((320, 480), (8, 8, 304), false, 304),
    ((480, 320), (8, 8, 320), false, none),
  ]

  for ((width, height), corner_and_width, has_words, stretch_width) in layouts {
    tab.resize(width, height)
    (card, stretch) = (tab.bounding_box(css(".companion")), css(".stretch"))
    expect (card.x, card.y, card.width) == corner_and_width
    expect tab.is_visible(css(".title")) == has_words
      and tab.is_visible(css(".census")) == has_words
    expect (if tab.is_visible(stretch) { tab.bounding_box(stretch).width } else { none })
      == stretch_width
  }
}
