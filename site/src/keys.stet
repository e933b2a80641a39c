// The keyboard.
import extra/gestures
import widgets/shortcuts { Command }
import ./state

type Action = pause | walk | part_company | new_town

const commands: List<Command<Action>> = [
  Command { id: :pause, label: "Pause or play", keys: "p" },
  Command { id: :walk, label: "Walk with someone", keys: "w" },
  Command { id: :part_company, label: "Say good night", keys: "escape" },
  Command { id: :new_town, label: "New town", keys: "n" },
]

var listener = shortcuts.Listener()

pub fn press(event: KeyEvent) {
  window = state.camera.window
  if gestures.key(event, F64(window.x), F64(window.y)) is some(motion) { state.move_camera(motion) }

  action = @listener.press(event, commands) else return
  match action {
    :pause => state.toggle_pause()
    :walk => state.walk_with_someone()
    :part_company => state.part_company()
    :new_town => state.visit_another_town()
  }
}
