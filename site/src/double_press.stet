// A button may go at the first half of a double click or tap. The second half is then a stray,
// which mustn't work whatever has taken the button's place. Stet would only keep it from another
// button, and not from the town or a slider.
import browser

// A click that comes a second later is a fresh one.
const longest_gap_ms = 700.0

data Click { button: browser.Element, x: F64, y: F64, time: F64 }

var last_click: Click? = none
var last_lift_time = 0.0

// Whether the pointer that came down last is a stray.
pub var is_stray = false

pub fn note_press(event: PointerEvent) {
  reach = if event.touch or event.pen { 30.0 } else { 8.0 }
  @is_stray = @last_click is some(click)
    and event.time_stamp - click.time < longest_gap_ms
    and (event.client_x - click.x).hypot(event.client_y - click.y) < reach
    and has_button_gone(event_of(event.handle)?.target_element)
}

// A click is timed by this, since a listener's own event isn't on a test's clock.
pub fn note_lift(event: PointerEvent) { @last_lift_time = event.time_stamp }

// These listeners hear each event before the controls inside `page` do.
pub fn stop_strays(page: HTMLElement) {
  page.on_touchstart(event => if @is_stray { event.prevent_default() }, capture: true)
  page.on_mousedown(event => hear_mouse_down(event), capture: true)
  page.on_click(event => hear_click(event), capture: true)
}

fn hear_mouse_down(event: MouseEvent) {
  // The viewer's system may allow a slower double click.
  if event.detail > 1 and has_button_gone(event.target_element) { @is_stray = true }
  if @is_stray { event.prevent_default() }
}

fn hear_click(event: MouseEvent) {
  is_by_key = event.detail == 0
  if is_by_key { return }
  if @is_stray {
    event.stop_propagation()
  } else {
    @last_click = event.target_element?.closest("button")
      .map(button => Click { button, x: event.client_x, y: event.client_y, time: @last_lift_time })
  }
}

// `pressed` is what's being pressed now.
fn has_button_gone(pressed: browser.Element?) -> Bool {
  click = @last_click else return false
  not click.button.contains(pressed)
    and not click.button.contains(document.element_from_point(click.x, click.y))
}
