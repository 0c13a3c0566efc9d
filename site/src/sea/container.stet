// A cracked container, and all that's its own.
import json { Json }
import ../music/rhythm { Row, row_of }
import ../music/tuning { Pitch }
import ./point { Point }
import ./waters { CrackWidth }

// A container is known by its color, which is also its name.
pub table Color | label: Str {
  yellow        | "Yellow"
  pink          | "Pink"
  green         | "Green"
  white         | "White"
}

pub Color is Json

pub const max_containers = 4

pub data Container is Json {
  key color: Color = :yellow,
  at: Point = Point(500.0, 150.0),
  crack: CrackWidth = 4,
  row: Row = row_of("x..x..x.x.xx..x."),
  pitch: Pitch = :middle,
}

// They're in the order of their colors, and no two have the same one.
pub type Containers = List<Container> where it.size > 0 and are_in_order(it)

fn are_in_order(containers: [Container]) -> Bool {
  for i in 1..containers.size {
    if Int(containers[i - 1].color) >= Int(containers[i].color) { return false }
  }

  true
}
