// A position or a velocity in the picture. The player's head is at the origin, y points down, and
// a unit is a centimeter of the instrument in her hand.
pub data Vector { x: F64 = 0.0, y: F64 = 0.0 }
pub Vector is vector

// The vector of length 1 that's this many radians clockwise from the right.
pub fn heading(angle: F64) -> Vector { Vector { x: angle.cos(), y: angle.sin() } }

pub fn Vector.length(self) -> F64 { @dot(self).sqrt() }
pub fn Vector.dot(self, other: Vector) -> F64 { @x * other.x + @y * other.y }

// This is positive if `other` points clockwise of this vector.
pub fn Vector.cross(self, other: Vector) -> F64 { @x * other.y - @y * other.x }

// How many radians clockwise of this vector `other` points, from -π to π.
pub fn Vector.angle_to(self, other: Vector) -> F64 { @cross(other).atan2(@dot(other)) }

// The same vector, a quarter of a turn clockwise.
pub fn Vector.turned(self) -> Vector { Vector { x: -@y, y: @x } }

pub fn Vector.limited_to(self, length: F64) -> Vector {
  if @length() <= length { self } else { self * (length / @length()) }
}
