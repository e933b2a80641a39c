// Drags, pinches and taps on the town.
import shading { Vec2, vec2 }
import extra/gestures
import ./state

// The canvas and the gates' buttons share these, since a pinch may have a finger on each.
var pointers = gestures.Pointers()

// This fills the window, and `on.tap` is given a pixel of it. So is `on.point`, until the pointer
// leaves.
pub view TouchLayer(children: view(), on.tap: Vec2, on.point: Vec2?) {
  <div
    class="touch-layer"
    on.pointerdown={if event.button == 0 { @pointers.press(event) }}
    on.pointermove={
      if @pointers.move(event) is some(motion) { state.move_camera(motion) }
      on.point(vec2(F32(event.x), F32(event.y)))
    }
    on.pointerleave={on.point(none)}
    on.pointerup={if @pointers.lift(event) { on.tap(vec2(F32(event.x), F32(event.y))) }}
    on.pointercancel={@pointers.cancel(event)}
    on.wheel.prevent={state.move_camera(gestures.wheel(event, always_zooms: true))}
  >
    children()
  </div>
}
