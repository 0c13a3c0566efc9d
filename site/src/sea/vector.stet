// A place or a velocity in the picture's units, with y pointing down.
pub data Vector { x: F64 = 0.0, y: F64 = 0.0 }
pub Vector is vector

// Angles are in radians, and grow clockwise from the east.
pub fn Vector.at_angle(angle: F64) -> Vector { Vector { x: angle.cos(), y: angle.sin() } }

pub fn Vector.angle(self) -> F64 { @y.atan2(@x) }
pub fn Vector.length(self) -> F64 { (@x * @x + @y * @y).sqrt() }
pub fn Vector.dot(self, other: Vector) -> F64 { @x * other.x + @y * other.y }

// This is positive if `other` points to the right of this vector.
pub fn Vector.cross(self, other: Vector) -> F64 { @x * other.y - @y * other.x }

pub fn Vector.turned_right(self) -> Vector { Vector { x: -@y, y: @x } }

// The same direction with a length of 1. A vector that has no direction gives the east.
pub fn Vector.direction(self) -> Vector {
  if @length() < 1e-9 { Vector { x: 1.0 } } else { self / @length() }
}
