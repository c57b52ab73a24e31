// A custard's lean. It bends like a spring without its base moving, so this isn't slipping.
import ./vector { Vector }

const stiffness = 330.0
const damping = 5.0
const farthest_lean = 2.2

// `lean` is how far its top is from the middle of its base.
pub data Wobble { lean: Vector = Vector {}, rate: Vector = Vector {} }

pub fn Wobble.is_still(self) -> Bool { @lean.is_zero() and @rate.is_zero() }

// `jolt` is the acceleration of its base, which its top lags behind.
pub fn Wobble.shake(edit self, jolt: Vector, seconds: F64) {
  @rate -= (jolt + @lean * stiffness + @rate * damping) * seconds
  @lean = (@lean + @rate * seconds).limited_to(farthest_lean)
  if jolt.is_zero() and @lean.length() < 0.02 and @rate.length() < 0.4 { self = Wobble {} }
}

test "a custard leans away from a steady jolt, swings back past upright, and settles" {
  var wobble = Wobble {}
  for _ in 0..960 { wobble.shake(Vector { x: 330.0 }, 1.0 / 240.0) }
  expect wobble.lean.distance_to(Vector { x: -1.0 }) < 0.001
  for _ in 0..40 { wobble.shake(Vector {}, 1.0 / 240.0) }
  expect wobble.lean.x > 0.5
  for _ in 0..480 { wobble.shake(Vector {}, 1.0 / 240.0) }
  expect wobble.is_still()
}
