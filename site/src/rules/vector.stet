// A position, a velocity or an acceleration on the counter. Lengths are in centimeters, and y
// points toward the cook, so a positive angle is clockwise from above.
pub data Vector { x: F64 = 0.0, y: F64 = 0.0 }
pub Vector is vector

pub fn xy(x: F64, y: F64) -> Vector { Vector { x, y } }

pub fn polar(length: F64, angle: F64) -> Vector { xy(angle.cos(), angle.sin()) * length }

pub fn Vector.dot(self, other: Vector) -> F64 { @x * other.x + @y * other.y }
pub fn Vector.cross(self, other: Vector) -> F64 { @x * other.y - @y * other.x }
pub fn Vector.length(self) -> F64 { @dot(self).sqrt() }
pub fn Vector.distance_to(self, other: Vector) -> F64 { (other - self).length() }
pub fn Vector.angle(self) -> F64 { @y.atan2(@x) }
pub fn Vector.is_zero(self) -> Bool { @x == 0.0 and @y == 0.0 }

pub fn Vector.quarter_turn(self) -> Vector { xy(-@y, @x) }

pub fn Vector.turned(self, angle: F64) -> Vector {
  self * angle.cos() + @quarter_turn() * angle.sin()
}

// A vector of zero has no direction, and stays zero.
pub fn Vector.direction(self) -> Vector {
  length = @length()
  if length > 0.0 { self / length } else { Vector {} }
}

pub fn Vector.limited_to(self, limit: F64) -> Vector {
  length = @length()
  if length > limit { self * (limit / length) } else { self }
}

expect xy(3.0, 4.0).limited_to(2.5) == xy(1.5, 2.0)
expect xy(1.0, 0.0).quarter_turn() == xy(0.0, 1.0)
expect xy(2.0, 0.0).turned(0.5).distance_to(polar(2.0, 0.5)) < 1e-12
expect Vector {}.direction().is_zero()
