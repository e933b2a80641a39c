// What the page knows. It outlasts the scene, which is made again if the GPU is lost.
import shading { Vec2 }
import extra/gestures { Motion }
import ./camera { Camera }
import ./procession/procession { Procession }
import ./rules/routes { Stretch }
import ./town/evening { Evening }
import ./town/town { Gate }

const meters_a_second: F32 = 7

pub const first_seed = 2
pub const first_stretch = 25

// The page opens with the procession already on its way.
pub const first_clock: F32 = 170

pub var evening = Evening(first_seed, first_stretch)
pub live procession = Procession.of(@evening)
pub var clock: F32 = first_clock
pub var camera = Camera {}

// This counts the changes to the routes, so that the scene can tell when to catch up.
pub var changes = 0

pub fn set_stretch(stretch: Stretch) {
  if stretch == @evening.routes.stretch { return }
  @evening.set_stretch(stretch)
  @changes += 1
}

// Returns false if closing the gate would leave somebody with no way home.
pub fn toggle(gate: Gate) -> Bool {
  if not @evening.toggle(gate) { return false }
  @changes += 1
  true
}

// The evening is sped up, but less so as the camera comes closer.
pub fn advance(seconds: F32) { @clock += seconds * meters_a_second / @camera.zoom.pow(0.55) }

pub fn move_camera(motion: Motion) { @camera.follow(motion) }

pub fn fit_window(window: Vec2) {
  if window != @camera.window { @camera.window = window }
}
