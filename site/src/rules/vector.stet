// A position, a velocity or an acceleration on the counter. Lengths are in centimeters, and y
// points toward the cook, so a positive angle is clockwise from above.
pub data Vector { x: F64 = 0.0, y: F64 = 0.0 }
pub Vector is vector

pub fn xy(x: F64, y: F64) -> Vector { Vector { x, y } }

pub fn polar(length: F64, angle: F64) -> Vector { xy(angle.cos(), angle.sin()) * length }

pub fn Vector.dot(self, other: Vector) -> F64 { @x * other.x + @y * other.y }
pub fn Vector.cross(self, other: Vector) -> F64 { @x * other.y - @y * other.x }
pub fn Vector.length(self) -> F64 { @dot(self).sqrt() }
pub fn Vector.distance_to(self, other: Vector) -> F64 { (other - self).length() }
pub fn Vector.angle(self) -> F64 { @y.atan2(@x) }
pub fn Vector.is_zero(self) -> Bool { @x == 0.0 and @y == 0.0 }

pub fn Vector.quarter_turn(self) -> Vector { xy(-@y, @x) }

pub fn Vector.turned(self, angle: F64) -> Vector {
  self * angle.cos() + @quarter_turn() * angle.sin()
}

pub spec fn Vector.has_parts_within(self, limit: F64) -> Bool {
  @x.abs() <= limit and @y.abs() <= limit
}

// A vector of zero has no direction, and stays zero. So does one that's too short to measure, as
// squaring it would lose its digits.
pub fn Vector.direction(self) -> Vector {
  claim if not (@length() > 1e6) {
    result.has_parts_within(1.001)
      and (result.is_zero() or (result.dot(result) - 1.0).abs() <= 1e-14)
  }

  length = @length()
  proof if 1e-25 < length <= 1e6 { divides_to_unit(self) }
  if length > 1e-25 { self / length } else { Vector {} }
}

proof fn divides_to_unit(vector: Vector) {
  require 1e-25 < vector.length() <= 1e6

  spec unit = vector / vector.length()
  claim unit.has_parts_within(1.001) and (unit.dot(unit) - 1.0).abs() <= 1e-14

  length = vector.length()
  prove vector.has_parts_within(2e6)
  prove vector.dot(vector) >= 9e-51
  prove (length * length - vector.dot(vector)).abs() <= 1e-15 * vector.dot(vector)
}

pub fn Vector.limited_to(self, limit: F64) -> Vector {
  claim if @has_parts_within(1e6) and 0.1 <= limit <= 1e6 {
    result.has_parts_within(2e6) and result.dot(result) <= limit * limit * (1.0 + 1e-12)
  }

  length = @length()
  if length > limit { self * (limit / length) } else { self }
}

expect xy(3.0, 4.0).limited_to(2.5) == xy(1.5, 2.0)
expect xy(1.0, 0.0).quarter_turn() == xy(0.0, 1.0)
expect xy(2.0, 0.0).turned(0.5).distance_to(polar(2.0, 0.5)) < 1e-12
expect Vector {}.direction().is_zero()
expect xy(1.5e-162, 1.7e-162).direction().length() <= 1.0
