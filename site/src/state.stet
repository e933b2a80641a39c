// What the page knows. It outlasts the scene, which is made again if the GPU is lost.
import extra/gestures { Motion }
import shading { Vec2 }
import ./camera { Camera }
import ./playback { Playback }
import ./procession/procession { Procession }
import ./rules/routes { Stretch }
import ./town/evening { Evening }
import ./town/town { Gate }

pub const first_seed = 2
pub const first_stretch = 25

// These count the towns, the nights and the changes of route, so the scene knows when to catch up.
pub var seed = first_seed
pub var nights = 0
pub var changes = 0

pub var evening = Evening(first_seed, first_stretch)
pub var playback = Playback {}
pub var camera = Camera {}

pub live procession = Procession.of(@evening)

pub fn advance(seconds: F32) {
  @playback.advance(seconds, @camera.pixels_per_meter())
  if @playback.is_night_over(@procession.end) {
    @evening.invite_new_singers()
    @playback.begin_night()
    @nights += 1
  }
}

// ## The routes

pub fn set_stretch(stretch: Stretch) {
  if stretch == @evening.routes.stretch { return }
  @evening.set_stretch(stretch)
  note_change()
}

// Returns false if closing the gate would leave somebody with no way home.
pub fn toggle(gate: Gate) -> Bool {
  if not @evening.toggle(gate) { return false }
  note_change()
  true
}

fn note_change() {
  @changes += 1
  @playback.linger(@procession.end)
}

pub fn visit_another_town() {
  @seed = Random.below(1_000_000_000)
  @evening = Evening(@seed, @evening.routes.stretch)
  @playback = Playback { clock: 40 }
}

// ## The clock and the camera

pub fn toggle_pause() { @playback.is_paused = not @playback.is_paused }

pub fn seek(progress: Int) { @playback.seek(progress, @procession.end) }

pub fn move_camera(motion: Motion) { @camera.follow(motion) }

pub fn fit_window(window: Vec2) {
  if window != @camera.window { @camera.window = window }
}
