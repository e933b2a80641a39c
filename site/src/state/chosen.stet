// The singer whom the viewer has chosen as a companion, if any.
import shading { Vec2 }
import ../picking { singer_at, singer_in_middle, singer_with_far_to_go }
import ../procession/companion { Companion }
import ../scene/scenery { facets_of }
import ./timeline
import ./tonight
import ./viewpoint

var singer: Size? = none

live facets = facets_of(tonight.evening)
pub live companion = @singer.map(index => Companion.of(index, tonight.evening, tonight.procession))

pub fn pick_at(pixel: Vec2) {
  clock = timeline.playback.clock
  pick(singer_at(pixel, viewpoint.camera, @facets, tonight.evening, tonight.procession, clock))
}

pub fn pick_in_middle() {
  clock = timeline.playback.clock
  pick(singer_in_middle(viewpoint.camera, tonight.evening, tonight.procession, clock))
}

fn pick(singer: Size?) {
  if singer is none { let_go() } else { @singer = singer }
}

pub fn walk_with_someone() {
  @singer = singer_with_far_to_go(tonight.procession, Random.below(1_000_000_000))
  viewpoint.walk_along()
}

pub fn let_go() {
  @singer = none
  if viewpoint.is_walking_along { viewpoint.stand_back() }
}

pub fn place_of(companion: Companion) -> Vec2 {
  companion.singer.place(tonight.procession.legs, timeline.playback.clock)
}
