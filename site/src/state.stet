// What the page knows. It outlasts the scene, which is made again if the GPU is lost.
import shading { Vec2 }
import extra/gestures { Motion }
import ./camera { Camera }
import ./notices/board
import ./notices/wording
import ./picking { singer_at, singer_in_middle, singer_with_far_to_go }
import ./playback { Playback }
import ./procession/companion { Companion }
import ./procession/procession { Procession, Singer }
import ./rules/report { Report }
import ./rules/routes { Stretch }
import ./scene/scenery { facets_of }
import ./town/evening { Evening }
import ./town/land { town_middle }
import ./town/town { Gate }

// What the camera does when the viewer isn't moving it.
type Shot = still | walking_along | standing_back

pub const first_seed = 2
pub const first_stretch = 25

// These count the towns, the nights and the changes of route, so the scene knows when to catch up.
pub var seed = first_seed
pub var nights = 0
pub var changes = 0

pub var evening = Evening(first_seed, first_stretch)
pub var playback = Playback {}
pub var camera = Camera {}

// Whether the viewer has taken up the tool that lays drifts.
pub var has_tool = false

// The pixel of the town that the pointer is over.
var pointer: Vec2? = none

var chosen_singer: Size? = none
var shot = Shot.standing_back

pub live procession = Procession.of(@evening)
live facets = facets_of(@evening)
pub live companion = @chosen_singer.map(index => Companion.of(index, @evening, @procession))
pub live is_walking_along = @shot == :walking_along
pub live drift_count = @evening.drifted_streets().size
pub live moved_gate_count = @evening.moved_gates().size

pub live marked_street = if @has_tool and @pointer is some(pixel) {
  street_under(pixel)
} else {
  none
}

pub fn advance(seconds: F32) {
  @playback.advance(seconds, @camera.pixels_per_meter())
  if @playback.is_night_over(@procession.end) {
    @evening.invite_new_singers()
    @playback.begin_night()
    @nights += 1
    board.clear()
    part_company()
  }

  steer_camera(seconds)
}

// ## The routes

pub fn set_stretch(stretch: Stretch) {
  if stretch == @evening.routes.stretch { return }
  @evening.set_stretch(stretch)
  note_change()
}

pub fn toggle_gate(gate: Gate) {
  outcome = @evening.toggle_gate(gate) catch reason {
    board.refuse(wording.describe_refused_gate(reason, gate), [gate.street])
    return
  }

  announce(outcome, [gate.street])
}

pub fn put_gates_back() {
  streets = @evening.moved_gates().map(gate => gate.street)
  outcome = @evening.put_gates_back() catch reason {
    board.refuse(wording.describe_refused_put_back(reason), streets)
    return
  }

  announce(outcome, streets)
}

fn toggle_drift(street: Size) {
  if @evening.town.gate_on(street) is some(gate) {
    board.refuse(wording.describe_drift_on_gate(gate), [street])
    return
  }

  outcome = @evening.toggle_drift(street) catch reason {
    board.refuse(wording.describe_refused_drift(reason), [street])
    return
  }

  announce(outcome, [street])
}

pub fn clear_drifts() {
  streets = @evening.drifted_streets()
  announce(@evening.clear_drifts(), streets)
}

fn announce(outcome: Report, streets: [Size]) {
  note_change()
  board.announce(outcome, streets)
}

fn note_change() {
  @changes += 1
  board.clear()
  @playback.linger(@procession.end)
}

pub fn visit_another_town() {
  @seed = Random.below(1_000_000_000)
  @evening = Evening(@seed, @evening.routes.stretch)
  @playback = Playback { clock: 40 }
  board.clear()
  part_company()
}

// ## The tool

pub fn toggle_tool() { @has_tool = not @has_tool }

pub fn put_tool_away() { @has_tool = false }

pub fn point_at(pixel: Vec2?) { @pointer = pixel }

pub fn tap(pixel: Vec2) {
  if not @has_tool {
    pick(singer_at(pixel, @camera, @facets, @evening, @procession, @playback.clock))
  } else if street_under(pixel) is some(street) {
    toggle_drift(street)
  }
}

pub fn drift_in_middle() { toggle_drift(@evening.town.street_nearest(@camera.center)) }

// From far off a street is narrow, so a near miss counts.
fn street_under(pixel: Vec2) -> Size? {
  @evening.town.street_within(12 / @camera.pixels_per_meter(), @camera.place_under(pixel))
}

// ## The companion

pub fn pick_in_middle() {
  pick(singer_in_middle(@camera, @evening, @procession, @playback.clock))
}

fn pick(singer: Size?) {
  @chosen_singer = singer
  if singer is none { part_company() }
}

pub fn walk_with_someone() {
  @chosen_singer = singer_with_far_to_go(@procession, Random.below(1_000_000_000))
  walk_along()
}

// If the companion is already home, the evening goes back to when they set out.
pub fn walk_along() {
  singer = @companion?.singer else return
  if @playback.clock > singer.arrival { @playback.clock = singer.departure }
  @shot = :walking_along
}

pub fn stand_back() { @shot = :standing_back }

pub fn part_company() {
  @chosen_singer = none
  if @is_walking_along { stand_back() }
}

pub fn place_of(singer: Singer) -> Vec2 { singer.place(@procession.legs, @playback.clock) }

// ## The clock and the camera

pub fn toggle_pause() { @playback.is_paused = not @playback.is_paused }

pub fn seek(progress: Int) { @playback.seek(progress, @procession.end) }

pub fn move_camera(motion: Motion) {
  @shot = :still
  @camera.follow(motion)
}

fn steer_camera(seconds: F32) {
  if @is_walking_along and @companion is some(companion) {
    @camera.glide_toward(place_of(companion.singer), @camera.close_up_zoom(), seconds)

    // After seeing them indoors, the camera draws back to show the whole town.
    if @playback.clock > companion.singer.arrival + 12 { stand_back() }
  } else if @shot == :standing_back {
    @camera.glide_toward(
      @camera.center.mix(town_middle, 0.3 / @camera.zoom),
      @camera.resting_zoom(),
      seconds,
    )
  }
}

pub fn fit_window(window: Vec2) {
  if window != @camera.window { @camera.window = window }
}
