// The keyboard.
import extra/gestures
import widgets/shortcuts { Command }
import ./state/chosen
import ./state/timeline
import ./state/tonight
import ./state/tool
import ./state/viewpoint

type Action = pause | walk | pick | drift | let_go | new_town

const commands: List<Command<Action>> = [
  Command { id: :pause, label: "Pause or play", keys: "p" },
  Command { id: :walk, label: "Walk with someone", keys: "w" },
  Command { id: :pick, label: "Pick whoever is here", keys: "h" },
  Command { id: :drift, label: "Lay or clear a drift here", keys: "d" },
  Command { id: :let_go, label: "Put the tool away, or say good night", keys: "escape" },
  Command { id: :new_town, label: "New town", keys: "n" },
]

var listener = shortcuts.Listener()

// A slider calls this, so that its arrows don't move the camera too.
pub fn keep_arrows(event: KeyEvent) {
  if event.key.starts_with("Arrow") { event.stop_propagation() }
}

pub fn press(event: KeyEvent) {
  // The town fills the window, so its keys work whichever control has the focus.
  (window, on_town) = (viewpoint.camera.window, KeyEvent { ..event, target_is_self: true })
  if gestures.key(on_town, F64(window.x), F64(window.y)) is some(motion) { viewpoint.move(motion) }

  action = @listener.press(event, commands) else return
  if event.repeat { return }
  match action {
    :pause => timeline.toggle_pause()
    :walk => chosen.walk_with_someone()
    :pick => chosen.pick_in_middle()
    :drift => tool.use_in_middle()
    :let_go => if tool.is_in_hand { tool.put_away() } else { chosen.let_go() }
    :new_town => tonight.visit_another_town()
  }
}
