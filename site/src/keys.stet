// The keyboard.
import extra/gestures
import widgets/shortcuts { Command }
import ./state

type Action = pause | walk | pick | drift | let_go | new_town

const commands: List<Command<Action>> = [
  Command { id: :pause, label: "Pause or play", keys: "p" },
  Command { id: :walk, label: "Walk with someone", keys: "w" },
  Command { id: :pick, label: "Pick whoever is here", keys: "h" },
  Command { id: :drift, label: "Lay or clear a drift here", keys: "d" },
  Command { id: :let_go, label: "Put the tool away, or say good night", keys: "escape" },
  Command { id: :new_town, label: "New town", keys: "n" },
]

var listener = shortcuts.Listener()

// A slider calls this, so that its arrows don't move the camera too.
pub fn keep_arrows(event: KeyEvent) {
  if event.key.starts_with("Arrow") { event.stop_propagation() }
}

pub fn press(event: KeyEvent) {
  // The town fills the window, so its keys work whichever control has the focus.
  (window, on_town) = (state.camera.window, KeyEvent { ..event, target_is_self: true })
  if gestures.key(on_town, F64(window.x), F64(window.y)) is some(motion) {
    state.move_camera(motion)
  }

  action = @listener.press(event, commands) else return
  if event.repeat { return }
  match action {
    :pause => state.toggle_pause()
    :walk => state.walk_with_someone()
    :pick => state.pick_in_middle()
    :drift => state.drift_in_middle()
    :let_go => if state.has_tool { state.put_tool_away() } else { state.part_company() }
    :new_town => state.visit_another_town()
  }
}
