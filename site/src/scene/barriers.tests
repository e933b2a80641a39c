import ../procession/legs { Leg }
import ../procession/procession { Procession, Singer }
import ../town/sample_evenings { Changes, evening_after }
import ../town/town { cross_each_other }

// The lines along which the closed bars are drawn.
fn closed_bars(barriers: Barriers) -> List<(Vec2, Vec2)> {
  barriers.bars.filter(bar => bar.shut == 1).map(bar => (bar.hinge, bar.tip()))
}

// Follows a drawn singer all the way home, in steps that shorten as a bar comes near.
fn walks_through(bars: [(Vec2, Vec2)], singer: Singer, legs: [Leg]) -> Bool {
  var clock = singer.departure, before = singer.place(legs, singer.departure)
  while clock < singer.arrival {
    var room: F32 = 1000
    for (hinge, tip) in bars { room = min(room, distance_to_line(before, hinge, tip)) }
    clock += max(room / 2, 0.25)
    at = singer.place(legs, clock)
    if bars.any(bar => cross_each_other(bar, (before, at))) { return true }
    before = at
  }

  false
}

fn singers_through(bars: [(Vec2, Vec2)], evening: Evening) -> Int {
  procession = Procession.of(evening)
  procession.singers.count(singer => walks_through(bars, singer, procession.legs))
}

// In town 2, people once lived behind the bars. In 7 and 110 the crowd swung into an alley's bar
// from the next street, and in 175 and 208 a door was just beyond one.
test "nobody walks through the bar of a shut alley" {
  evening = Evening(each(2, 7, 110, 175, 208), each(0, 25, 100))
  bars = closed_bars(Barriers(evening))
  expect bars.size == 12 and singers_through(bars, evening) == 0
}

// In town 28, the crowd on the quay once swung into a bridge's bar.
test "nobody walks through the bars of a blocked bridge" {
  var evening = Evening(each(2, 28), 0)
  left_open = each(0..5)
  for k in 0..5 {
    if k != left_open { evening.toggle_gate(copy evening.town.gates[k]) }
  }

  bars = closed_bars(Barriers(evening))
  expect bars.size == 12 + 8 and singers_through(bars, evening) == 0
}

test "nobody walks through a closed bar, whatever the viewer does" (seed: u32, changes: Changes) {
  set_time_limit(8m)
  evening = evening_after(seed, changes)
  expect singers_through(closed_bars(Barriers(evening)), evening) == 0
}

test "a gate's bars lie across the middle of its street, and only its own move when it's toggled" {
  var evening = Evening(2, 25)
  var barriers = Barriers(evening)
  for gate in copy evening.town.gates {
    street = evening.town.ends_of(evening.town.streets[gate.street])
    for _ in 0..2 {
      evening.toggle_gate(gate)
      barriers.swing(evening, 1)
      in_the_way = barriers.bars.any(bar => cross_each_other((bar.hinge, bar.tip()), street))
      expect in_the_way == not evening.is_open(gate)
      expect closed_bars(barriers) == closed_bars(Barriers(evening))
    }
  }
}

test "those who take an opened alley pass where its bar was" {
  var evening = Evening(2, 25)
  bars = closed_bars(Barriers(evening))
  alley = copy evening.town.gates[5]
  evening.toggle_gate(alley)
  expect singers_through(bars, evening) > evening.singers_through(alley) * 3 / 4 > 0
}
