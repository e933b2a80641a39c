// What a press of the mouse or of a finger becomes. All of that is decided here, and the rest of
// the page just draws the views below, and calls `stop_strays` once.
//
// - It starts as a click, and is one if it's let go where it came down.
// - It becomes a drag once it slides. That moves the camera, unless it started on a panel.
// - It becomes a pinch once another finger lands. That zooms the town, wherever it started.
// - It's a stray if it's the second half of a double press, and the first half made its button go.
//   A stray can still become a drag or a pinch, but never a click.
//
// The views rely on one trick of Stet's. An element that has both on.pointerdown and on.pointermove
// captures a pointer that comes down in it, and gets its events from then on, wherever it goes. As
// soon as the pointer slides, it's taken even from a control inside, and the outermost such element
// wins. So:
//
// - A TownLayer has both, and a drag goes on over the panels and beyond the window.
// - A TownButton has both, though they do nothing, and holds a pointer until its layer takes it.
//   Its click would otherwise be lost if the pointer came up just past its edge.
// - The PanelLayer has them on two elements, so that a slider keeps its pointer.
// - Nothing around the layers may have both, or it would take every drag and pinch from them.
import browser
import shading { Vec2, vec2 }
import extra/gestures
import ./keys
import ./state/viewpoint

type Press = click | drag | pinch | stray

// The layers share these, since a pinch may have a finger on each.
var pointers = gestures.Pointers()
var gesture = Press.click
var is_on_panel = false
var is_stray = false

// What the latest press has become so far.
live press = if @gesture == :click and @is_stray { Press.stray } else { @gesture }

fn begin(event: PointerEvent, is_on_panel: Bool) {
  @is_stray = is_second_half(event) and has_button_gone(event_of(event.handle)?.target_element)

  // A mouse can't pinch, so on a panel it only works the controls.
  if event.button != 0 or (is_on_panel and not event.touch) { return }
  @pointers.press(event)
  @gesture = if @pointers.count() > 1 { :pinch } else { :click }
  @is_on_panel = is_on_panel
}

fn move(event: PointerEvent) {
  motion = @pointers.move(event) else return
  if @gesture == :click { @gesture = :drag }
  if @gesture == :pinch or not @is_on_panel { viewpoint.move(motion) }
}

// Returns whether that ends a click on the town. It may not, even if the pointer is over the town
// now, since a panel may have gone from under it.
fn lift(event: PointerEvent) -> ignorable Bool {
  @last_lift_time = event.time_stamp
  @pointers.lift(event) and @press == :click and not @is_on_panel
}

fn turn_wheel(event: PointerEvent) {
  event.prevent_default()
  viewpoint.move(gestures.wheel(event, always_zooms: true))
}

// ## On the town

// This fills the window, and `on.tap` is given a pixel of it. So is `on.point`, until the pointer
// leaves.
pub view TownLayer(children: view(), on.tap: Vec2, on.point: Vec2?) {
  <div
    class="town-layer"
    on.pointerdown={begin(event, false)}
    on.pointermove={
      move(event)
      on.point(vec2(F32(event.x), F32(event.y)))
    }
    on.pointerleave={on.point(none)}
    on.pointerup={if lift(event) { on.tap(vec2(F32(event.x), F32(event.y))) }}
    on.pointercancel={@pointers.cancel(event)}
    on.wheel={turn_wheel(event)}
  >
    children()
  </div>
}

// The browser mustn't follow a tap here with a click of its own, which would go to whatever the tap
// had brought up.
pub view TownCanvas(...canvas) {<canvas ... on.touchend.prevent={}></canvas>}

// A button in a TownLayer. The browser may send it a click at the end of a drag, which doesn't
// count. One from the keyboard always does, and has a `click_count` of 0.
pub view TownButton(children: view(), on.press, ...button) {
  <button
    ...
    on.pointerdown={}
    on.pointermove={}
    on.click={if event.click_count == 0 or @press == :click { on.press() }}
  >
    children()
  </button>
}

// ## On the panels

// A trackpad's pinch comes as the wheel, with Ctrl.
pub view PanelLayer(children: view()) {
  <div
    on.pointermove={move(event)}
    on.pointerup={lift(event)}
    on.pointercancel={@pointers.cancel(event)}
    on.wheel={if event.ctrl { turn_wheel(event) }}
  >
    <div on.pointerdown={begin(event, true)}>children()</div>
  </div>
}

// A slider in the PanelLayer. A finger that lands on it may be the first of a pinch, so where it
// `landed` only counts once it has lifted as a click. A drag, a mouse or a key counts at once.
pub view Slider(position: Int, on.slide: Int, ...input) {
  var landed: Int? = none
  live finger = if @pointers.count() > 0 { @press } else { none }

  <input
    ...
    type="range"
    min="0"
    value={position}
    on.input={
      @landed = if @finger == :click { value } else { none }
      if @finger is none | some(:drag) { on.slide(value) }
    }
    on.pointerup={if @landed.take() is some(landed) and @finger == :click { on.slide(landed) }}
    on.pointercancel={@landed = none}
    on.keydown={keys.keep_arrows(event)}
  />
}

// ## Strays

// A click that comes a second later is a fresh one.
const longest_gap_ms = 700.0

data ButtonClick { button: browser.Element, x: F64, y: F64, time: F64 }

var last_click: ButtonClick? = none

// A click is timed by this, since a listener's own event isn't on a test's clock.
var last_lift_time = 0.0

fn is_second_half(event: PointerEvent) -> Bool {
  reach = if event.touch or event.pen { 30.0 } else { 8.0 }
  @last_click is some(click)
    and event.time_stamp - click.time < longest_gap_ms
    and (event.client_x - click.x).hypot(event.client_y - click.y) < reach
}

// `pressed` is what's being pressed now.
fn has_button_gone(pressed: browser.Element?) -> Bool {
  click = @last_click else return false
  not click.button.contains(pressed)
    and not click.button.contains(document.element_from_point(click.x, click.y))
}

// A stray mustn't work whatever has taken its button's place. Stet would only keep it from another
// button, and not from a slider, so these listeners hear each event before the controls in `page`.
pub fn stop_strays(page: HTMLElement) {
  page.on_touchstart(event => if @is_stray { event.prevent_default() }, capture: true)
  page.on_mousedown(event => hear_mouse_down(event), capture: true)
  page.on_click(event => hear_click(event), capture: true)
}

fn hear_mouse_down(event: MouseEvent) {
  // The viewer's system may allow a slower double click.
  if event.detail > 1 and has_button_gone(event.target_element) { @is_stray = true }
  if @is_stray { event.prevent_default() }
}

fn hear_click(event: MouseEvent) {
  is_by_key = event.detail == 0
  if is_by_key { return }
  if @is_stray {
    event.stop_propagation()
  } else {
    @last_click = event.target_element?.closest("button").map(button => ButtonClick {
      button,
      x: event.client_x,
      y: event.client_y,
      time: @last_lift_time,
    })
  }
}
