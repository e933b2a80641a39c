// How far the night has got, and whether it's paused.
import ../playback { Playback }
import ./tonight
import ./viewpoint

pub var playback = Playback {}

pub fn advance(seconds: F32) {
  @playback.advance(seconds, viewpoint.camera.pixels_per_meter())
  if @playback.is_night_over(tonight.procession.end) { tonight.begin_next_night() }
}

pub fn toggle_pause() { @playback.is_paused = not @playback.is_paused }

pub fn seek(progress: Int) { @playback.seek(progress, tonight.procession.end) }

pub fn go_back_to(clock: F32) { @playback.clock = clock }

pub fn linger() { @playback.linger(tonight.procession.end) }

pub fn begin_night() { @playback.begin_night() }

// A new town plays, even if the last was paused.
pub fn begin_town() { @playback = Playback { clock: 40 } }
