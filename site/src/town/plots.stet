// Which square meters of the town are spoken for, so that nothing is built on a street or on top of
// something else.
import shading { Quad, Vec2, vec2 }
import ./land { distance_to_line, town_middle }
import ./town { Town }

const columns = 1040
const rows = 660
const top_left = town_middle - vec2(520, 330)

// This much is left free on each side of a street, for the edge of a crowd.
const verge: F32 = 0.6

pub type Plots { is_taken: List<Bool> }

pub fn Plots.new(town: Town) -> Plots {
  var plots = Plots { is_taken: List.filled(columns * rows, false) }
  for index, street in town.streets {
    (from, to) = town.ends_of(street)
    radius = town.half_width_of(index) + verge
    for at in points_in(Quad.stroke(from, to, radius)) {
      if distance_to_line(at, from, to) < radius { plots.mark(at) }
    }
  }

  plots
}

pub fn Plots.is_free(self, at: Vec2) -> Bool {
  cell = cell_of(at) else return true
  not @is_taken[cell]
}

// Takes a plot if all of it is free.
pub fn Plots.try_take(edit self, plot: Quad) -> Bool {
  if not corners_of(plot).all(at => @is_free(at)) { return false }
  points = points_in(plot)
  if not points.all(at => @is_free(at)) { return false }
  for at in points { @mark(at) }
  true
}

fn Plots.mark(edit self, at: Vec2) {
  if cell_of(at) is some(cell) { @is_taken[cell] = true }
}

fn cell_of(at: Vec2) -> Size? {
  (column, row) = ((at.x - top_left.x).to_int_clamped(), (at.y - top_left.y).to_int_clamped())
  if 0 <= column < columns and 0 <= row < rows { row * columns + column } else { none }
}

pub fn corners_of(plot: Quad) -> [Vec2; 4] {
  (left, right) = (plot.center - plot.across, plot.center + plot.across)
  [left - plot.down, right - plot.down, right + plot.down, left + plot.down]
}

// The points are close enough together to touch every cell, however the plot is turned.
fn points_in(plot: Quad) -> List<Vec2> {
  wide = (plot.across.length() / 0.7).ceil().to_int_clamped(1, 1000)
  deep = (plot.down.length() / 0.7).ceil().to_int_clamped(1, 1000)
  var points = List<Vec2>()
  for x in -wide..=wide {
    for y in -deep..=deep {
      points.push(
        plot.center + plot.across * (F32(x) / F32(wide)) + plot.down * (F32(y) / F32(deep))
      )
    }
  }

  points
}
