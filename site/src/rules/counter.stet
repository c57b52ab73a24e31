// The shape of the place: a counter with a raised edge along its back, and floor on the other
// sides.
import ./vector { Vector, xy }

pub const length = 200.0
pub const depth = 85.0

pub data Area { left: F64, top: F64, right: F64, bottom: F64 }

pub const worktop = Area { left: 0.0, top: 0.0, right: length, bottom: depth }
pub const room = Area { left: -13.0, top: 0.0, right: length + 13.0, bottom: depth + 13.0 }

pub fn Area.has(self, spot: Vector) -> Bool {
  @left <= spot.x <= @right and @top <= spot.y <= @bottom
}

pub fn Area.nearest(self, spot: Vector) -> Vector {
  claim if @has(spot) { identical(result, spot) }

  // It's in the area, and on the way from the spot to any other place that is.
  claim every other: Vector {
    if @has(other) {
      @has(result)
        and is_between(result.x, spot.x, other.x)
        and is_between(result.y, spot.y, other.y)
    }
  }

  xy(within(spot.x, @left, @right), within(spot.y, @top, @bottom))
}

spec fn is_between(value: F64, from: F64, to: F64) -> Bool {
  not (value < from and value < to) and not (value > from and value > to)
}

// Unlike `clamp`, this gives a number in the range even for a NaN.
fn within(value: F64, low: F64, high: F64) -> F64 {
  if value > high { high } else if value >= low { value } else { low }
}

pub fn Area.inset(self, margin: F64) -> Area {
  Area {
    left: @left + margin,
    top: @top + margin,
    right: @right - margin,
    bottom: @bottom - margin,
  }
}

expect worktop.nearest(xy(-5.0, 300.0)) == xy(0.0, 85.0)
expect worktop.inset(10.0).nearest(xy(500.0, 40.0)) == xy(190.0, 40.0)
