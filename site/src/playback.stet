// The course of a night: the lanterns gather, everyone walks home, the town rests, and fresh snow
// covers the footprints. Times are on the procession's clock, which counts meters walked, and `end`
// is when the last singer is home.
import shading { smoothstep }

const gathering: F32 = 40
const resting: F32 = 90
const snowing: F32 = 55

const meters_a_second: F32 = 7

// The page opens with the procession already on its way.
pub data Playback { clock: F32 = 170, is_paused: Bool = false }

// The evening is sped up, but less so when the camera is close enough to make out people.
pub fn Playback.advance(edit self, seconds: F32, pixels_per_meter: F32) {
  if not @is_paused {
    @clock += seconds * meters_a_second / max(pixels_per_meter / 2, 1).pow(0.65)
  }
}

pub fn Playback.is_night_over(self, end: F32) -> Bool { @clock > end + resting + snowing }

pub fn Playback.begin_night(edit self) { @clock = -gathering }

// How much of the evening's footprints the snow has covered, from 0 to 1.
pub fn Playback.fresh_snow(self, end: F32) -> F32 { smoothstep(0, snowing, @clock - end - resting) }

// How far through the walk it is, in thousandths.
pub fn Playback.progress(self, end: F32) -> Int {
  (@clock / end * 1000).round().to_int_clamped(0, 1000)
}

pub fn Playback.seek(edit self, progress: Int, end: F32) { @clock = end * (F32(progress) / 1000) }

// New routes may finish sooner, and the viewer should still have time to look at them.
pub fn Playback.linger(edit self, end: F32) { @clock = min(@clock, end) }
