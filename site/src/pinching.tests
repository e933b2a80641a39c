// Pinches that start on the controls. The browser takes the fingers from the page when it magnifies
// it, so a town that has followed the whole of a pinch shows that the page wasn't magnified.
import test_tabs { BrowserTab, css }
import ./looking { is_within, middle_of, open_paused }

with test_tabs

// How many pixels apart the two outermost bridges are.
fn town_width(tab: BrowserTab) -> F64 {
  bridges = tab.bounding_boxes(css(".gate.bridge"))
  middle_of(bridges[4]).0 - middle_of(bridges[0]).0
}

test "on a phone, a pinch on a companion's card or the stretch's words zooms just the town" {
  set_time_limit(8m)
  tab = open_paused(390, 844)
  tab.tap("Walk with someone")
  for target in [".companion", ".stretch p"] {
    tab.press("0")
    (x, y) = middle_of(tab.bounding_box(css(target)))
    before = town_width(tab)
    tab.finger_down(css("body"), x - 20, y, finger: 1)
    tab.finger_down(css("body"), x + 20, y, finger: 2)
    tab.finger_move(css("body"), x - 90, y, finger: 1)
    tab.finger_move(css("body"), x + 90, y, finger: 2)
    tab.finger_up(finger: 1)
    tab.finger_up(finger: 2)
    expect (town_width(tab) / before - 4.5).abs() < 0.05
    panels = tab.bounding_boxes(css(".panel"))
    expect panels.size == 3 and panels.all(box => is_within(box, tab.bounding_box(css("canvas"))))
    expect tab.texts(css(".stretch output")) == ["25%"]
  }
}
