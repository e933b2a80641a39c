// Where the camera is, and where it goes when the viewer isn't moving it.
import shading { Vec2 }
import extra/gestures { Motion }
import ../camera { Camera }
import ../town/land { town_middle }
import ./chosen
import ./timeline

type Shot = still | walking_along | standing_back

pub var camera = Camera {}
var shot = Shot.standing_back

pub live is_walking_along = @shot == :walking_along

pub fn move(motion: Motion) {
  @shot = :still
  @camera.follow(motion)
}

// If the companion is already home, the evening goes back to when they set out.
pub fn walk_along() {
  singer = chosen.companion?.singer else return
  if timeline.playback.clock > singer.arrival { timeline.go_back_to(singer.departure) }
  @shot = :walking_along
}

pub fn stand_back() { @shot = :standing_back }

pub fn steer(seconds: F32) {
  if @is_walking_along and chosen.companion is some(companion) {
    @camera.glide_toward(chosen.place_of(companion), @camera.close_up_zoom(), seconds)

    // After seeing them indoors, the camera draws back to show the whole town.
    if timeline.playback.clock > companion.singer.arrival + 12 { stand_back() }
  } else if @shot == :standing_back {
    @camera.glide_toward(
      @camera.center.mix(town_middle, 0.3 / @camera.zoom),
      @camera.resting_zoom(),
      seconds,
    )
  }
}

pub fn fit_window(window: Vec2) {
  if window != @camera.window { @camera.window = window }
}
