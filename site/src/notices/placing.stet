// Where in the window a report or a refusal goes.
import page { Rect }
import shading { Vec2 }
import ../camera { Camera }
import ../town/evening { Evening }

const window_margin = 8

// What's on the page around a notice that's `size` pixels. It lines up with an end of the `dock`.
// `words` are the title and the census.
pub data Surroundings { size: Vec2, dock: Rect, panels: List<Rect>, words: List<Rect> }

// A notice goes as high up as it can, and on the left if it can. It keeps off the `streets` that it
// speaks of, even if that leaves room only on top of the words or a panel.
pub fn box_for(streets: [Size], around: Surroundings, evening: Evening, camera: Camera) -> Rect {
  worst_first = [
    streets.map(street => box_of_place(street, evening, camera)),
    around.panels,
    around.words,
    streets.map(street => {
      (from, to) = evening.town.ends_of(evening.town.streets[street])
      box_around(camera.pixel_of(from), camera.pixel_of(to), 0)
    }),
  ]

  (width, height) = (F64(around.size.x), F64(around.size.y))
  lowest = (F64(camera.window.y) - height).to_int_clamped() - window_margin
  var boxes = List<Rect>()
  for x in [around.dock.x, around.dock.x + around.dock.width - width] {
    for y in window_margin..=max(lowest, window_margin) by 2 {
      boxes.push(Rect { x, y: F64(y), width, height })
    }
  }

  boxes.first_where(box => worst_first.all(others => others.all(other => overlap(box, other) == 0)))
    else boxes.min_by(box => worst_first.map(others => others.sum(other => overlap(box, other))))
    else panic("there's a box on each side")
}

// It holds a drift and its snowflake, or a gate's bars and its button.
fn box_of_place(street: Size, evening: Evening, camera: Camera) -> Rect {
  (meters, pixels): (F32, F32) = if evening.town.gate_on(street) is none {
    (8, 10)
  } else {
    (12, 32)
  }

  place = camera.pixel_of(evening.place_of(street))
  box_around(place, place, meters * camera.pixels_per_meter() + pixels)
}

fn box_around(one: Vec2, other: Vec2, margin: F32) -> Rect {
  (low, high) = (one.min(other), one.max(other))
  Rect {
    x: F64(low.x - margin),
    y: F64(low.y - margin),
    width: F64(high.x - low.x + margin * 2),
    height: F64(high.y - low.y + margin * 2),
  }
}

// In square pixels.
fn overlap(a: Rect, b: Rect) -> Int {
  width = min(a.x + a.width, b.x + b.width) - max(a.x, b.x)
  height = min(a.y + a.height, b.y + b.height) - max(a.y, b.y)
  (max(width, 0) * max(height, 0)).ceil().to_int_clamped()
}
