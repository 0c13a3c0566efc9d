// Places on the sea. They're whole numbers, so that rounding can never leave it in doubt which side
// of a gate a duck is on.
import json { Json }
import ./vector { Vector }

// The sea's size, in the picture's units.
pub const sea_width = 1000.0
pub const sea_height = 600.0

// A Point counts in thousandths of those units.
const steps_per_unit = 1000
const fineness = F64(steps_per_unit)
const max_x = 1_000_000
const max_y = 600_000

pub type Easting = Int where 0 <= it <= max_x
pub type Southing = Int where 0 <= it <= max_y
pub data Point is Json { x: Easting, y: Southing }

// In the picture's units.
pub type Radius = u16

// A place that's off the sea gives the nearest point on its edge.
pub fn Point.nearest(place: Vector) -> Point {
  Point {
    x: (place.x * fineness).round().to_int_clamped(0, max_x),
    y: (place.y * fineness).round().to_int_clamped(0, max_y),
  }
}

pub fn Point.new(x: F64, y: F64) -> Point { Point.nearest(Vector { x, y }) }

pub fn Point.place(self) -> Vector { Vector { x: F64(@x) / fineness, y: F64(@y) / fineness } }
pub fn Point.moved(self, offset: Vector) -> Point { Point.nearest(@place() + offset) }
pub fn Point.distance_to(self, other: Point) -> F64 { (other.place() - @place()).length() }

// Whether the point is inside a circle, or on its rim.
pub fn Point.is_within(self, radius: Radius, center: Point) -> Bool {
  claim result == (squared(@x - center.x) + squared(@y - center.y) <= squared(1000 * radius))

  (east, south, reach) = (@x - center.x, @y - center.y, Int(radius) * steps_per_unit)
  east * east + south * south <= reach * reach
}

spec fn squared(length: Int) -> Int { length * length }

expect Point(12.3456, 7.0) == Point { x: 12_346, y: 7000 }
expect Point(-5.0, 900.0).place() == Vector { x: 0.0, y: sea_height }
expect Point(990.0, 10.0).moved(Vector { x: 50.0 }).place() == Vector { x: sea_width, y: 10.0 }
