// What the page knows. It outlasts the scene, which is made again if the GPU is lost.
import shading { Vec2 }
import extra/gestures { Motion }
import ./camera { Camera }
import ./town/evening { Evening }

pub const first_seed = 2
pub const first_stretch = 25

pub var evening = Evening(first_seed, first_stretch)
pub var camera = Camera {}

pub fn move_camera(motion: Motion) { @camera.follow(motion) }

pub fn fit_window(window: Vec2) {
  if window != @camera.window { @camera.window = window }
}
