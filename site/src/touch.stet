// Drags, pinches and taps on the town, and pinches on the panels.
import shading { Vec2, vec2 }
import extra/gestures
import ./double_press
import ./state/viewpoint

// What the pointers that are down, or were last, have done. A `press` is one pointer that has gone
// nowhere yet.
pub type Gesture = press | drag | pinch

// The canvas, the gates' buttons and the panels share these, since a pinch may have a finger on
// each.
var pointers = gestures.Pointers()
var gesture = Gesture.press
var is_on_panel = false

pub live gesture_in_progress = if @pointers.count() > 0 { @gesture } else { none }

// A browser may send a click at the end of a drag. One from the keyboard has a count of 0.
pub fn is_plain_click(event: PointerEvent) -> Bool { event.click_count == 0 or @gesture == :press }

fn press(event: PointerEvent, is_on_panel: Bool) {
  double_press.note_press(event)

  // A mouse can't pinch, so on a panel it only works the controls.
  if event.button != 0 or (is_on_panel and not event.touch) { return }
  @pointers.press(event)
  @gesture = if @pointers.count() > 1 { :pinch } else { :press }
  @is_on_panel = is_on_panel
}

fn move(event: PointerEvent) {
  motion = @pointers.move(event) else return
  if @gesture == :press { @gesture = :drag }
  if @gesture == :pinch or not @is_on_panel { viewpoint.move(motion) }
}

fn turn_wheel(event: PointerEvent) {
  event.prevent_default()
  viewpoint.move(gestures.wheel(event, always_zooms: true))
}

// This fills the window, and `on.tap` is given a pixel of it. So is `on.point`, until the pointer
// leaves.
pub view TouchLayer(children: view(), on.tap: Vec2, on.point: Vec2?) {
  <div
    class="touch-layer"
    on.pointerdown={press(event, false)}
    on.pointermove={
      move(event)
      on.point(vec2(F32(event.x), F32(event.y)))
    }
    on.pointerleave={on.point(none)}
    on.pointerup={
      // A panel may have gone from under the finger.
      is_meant_for_town = not @is_on_panel and not double_press.is_stray
      if @pointers.lift(event) and is_meant_for_town { on.tap(vec2(F32(event.x), F32(event.y))) }
    }
    on.pointercancel={@pointers.cancel(event)}
    on.wheel={turn_wheel(event)}
  >
    children()
  </div>
}

// A pinch that starts on a panel zooms the town. A trackpad's comes as the wheel, with Ctrl.
pub view PanelLayer(children: view()) {
  <div
    on.pointermove={move(event)}
    on.pointerup={@pointers.lift(event)}
    on.pointercancel={@pointers.cancel(event)}
    on.wheel={if event.ctrl { turn_wheel(event) }}
  >
    // On the same element as on.pointermove, this would take every pointer from the controls.
    <div on.pointerdown={press(event, true)}>children()</div>
  </div>
}
