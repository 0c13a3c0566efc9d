// The lanes that are drawn on the sea. They're contours of its height, so they crowd together where
// the water is fast.
import ./flow { Flow, columns, node_place, rows }
import ./vector { Vector }

const height_between_lanes = 2400.0

// A very steep sea has its lanes further apart, so that there are no more than this on any hill.
const most_lanes = 24.0

data Node { place: Vector, height: F64 }

// The lanes, as short dashes that join up.
pub fn lane_dashes(flow: Flow) -> List<(Vector, Vector)> {
  tallest = flow.heights.map(height => height.abs()).max() else 0.0
  spacing = max(height_between_lanes, tallest / most_lanes)
  var dashes = List<(Vector, Vector)>()
  for row in 0..rows - 1 {
    for column in 0..columns - 1 {
      corners = [(column, row), (column + 1, row), (column + 1, row + 1), (column, row + 1)]

      // The half keeps still water, whose height is zero, between two lanes.
      nodes = corners.map(((x, y)) => Node {
        place: node_place(x, y),
        height: flow.node_height(x, y) / spacing + 0.5,
      })

      add_dashes(edit dashes, nodes)
    }
  }

  dashes
}

// Adds a dash across one cell of the grid for each whole height that passes through it.
fn add_dashes(edit dashes: List<(Vector, Vector)>, corners: [Node]) {
  levels = corners.map(corner => corner.height.floor().to_int_clamped())
  for level in (levels.min() else 0) + 1..=(levels.max() else 0) {
    ends = edge_crossings(corners, F64(level))
    for pair in ends.chunks(2) { dashes.push((pair[0], pair[1])) }
  }
}

fn edge_crossings(corners: [Node], height: F64) -> List<Vector> {
  var crossings = List<Vector>()
  for i, from in corners {
    to = corners[(i + 1) % corners.size]
    if (from.height < height) == (to.height < height) { continue }
    share = (height - from.height) / (to.height - from.height)
    crossings.push(from.place + (to.place - from.place) * share)
  }

  crossings
}
