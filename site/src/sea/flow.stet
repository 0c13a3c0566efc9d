// The sum of all the currents. It's worked out once on a grid, so moving a duck costs the same
// however many currents there are.
import ./current { Current }
import ./point { sea_height, sea_width }
import ./spline { Spline }
import ./vector { Vector }

const cell = 10.0

// The grid runs past the sea by one node on each side, for the splines at its edges.
pub const columns = 103
pub const rows = 63

pub type Flow { pub readonly heights: List<F64> } where heights.size == columns * rows

pub fn node_place(column: Int, row: Int) -> Vector {
  Vector { x: F64(column - 1) * cell, y: F64(row - 1) * cell }
}

pub fn Flow.new(currents: [Current]) -> Flow {
  nodes = List.filled_by(columns * rows, i => node_place(i % columns, i / columns))
  var heights = List.filled(columns * rows, 0.0)
  for current in currents {
    for i, height in current.heights_at(nodes) { heights[i] += height }
  }

  Flow { heights }
}

pub fn Flow.node_height(self, column: Int, row: Int) -> F64 { @heights[row * columns + column] }

// In units a second. The water keeps higher sea on its right.
pub fn Flow.velocity_at(self, place: Vector) -> Vector {
  (x, y) = (place.x.clamp(0.0, sea_width) / cell, place.y.clamp(0.0, sea_height) / cell)
  corner = y.to_int_clamped(0, rows - 4) * columns + x.to_int_clamped(0, columns - 4)
  (across, down) = (x - F64(corner % columns), y - F64(corner / columns))
  (a, b) = (@run_from(corner), @run_from(corner + columns))
  (c, d) = (@run_from(corner + 2 * columns), @run_from(corner + 3 * columns))
  heights = Spline {
    a: a.value(across),
    b: b.value(across),
    c: c.value(across),
    d: d.value(across),
  }

  slopes = Spline { a: a.slope(across), b: b.slope(across), c: c.slope(across), d: d.slope(across) }
  Vector { x: heights.slope(down) / cell, y: -slopes.value(down) / cell }
}

fn Flow.run_from(self, node: Int) -> Spline {
  Spline { a: @heights[node], b: @heights[node + 1], c: @heights[node + 2], d: @heights[node + 3] }
}
