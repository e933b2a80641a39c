test "the snow only starts once everyone has been home a while, and ends the night" {
  var playback = Playback { clock: 900 }
  playback.advance(10, 1)
  expect playback.fresh_snow(900) == 0 and not playback.is_night_over(900)
  playback.advance(11, 1)
  expect playback.fresh_snow(900) == 1 and playback.is_night_over(900)
}

test "a change late at night clears the fresh snow away" {
  var playback = Playback { clock: 1030 }
  playback.linger(800)
  expect playback.progress(800) == 1000 and playback.fresh_snow(800) == 0
}

test "people walk more slowly close up, and not at all while paused" {
  var far = Playback {}, near = Playback {}, paused = Playback { is_paused: true }
  far.advance(1, 1)
  near.advance(1, 20)
  paused.advance(1, 1)
  expect far.clock > near.clock > paused.clock == Playback {}.clock
}
