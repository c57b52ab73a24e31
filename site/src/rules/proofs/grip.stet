part of grip

// A step at no more than a speed goes no farther than that speed would.
proof fn creeps(before: Perch, slip: Vector, speed: F64, seconds: F64) {
  claim if slip.length() <= speed {
    Perch { spot: before.spot + slip * seconds }.has_crept_from(before, speed, seconds)
  }

  is_in_range = size_of(before.spot) <= 100.0 and 0.0 <= speed <= 1000.0 and 0.0 <= seconds <= 1.0
  if is_in_range and slip.length() <= speed {
    prove slip.length() <= 1000.0
    prove slip.x.abs() <= 1001.0 and slip.y.abs() <= 1001.0
    prove before.spot.x.abs() <= 101.0 and before.spot.y.abs() <= 101.0
    moved = before.spot + slip * seconds - before.spot
    step = slip * seconds
    prove size_of(step) <= slip.length() * seconds + 1e-11
    prove (moved.x - step.x).abs() <= 1e-12 and (moved.y - step.y).abs() <= 1e-12
    is_nearly_as_long(moved, step)
    prove size_of(moved) <= speed * seconds + 1e-9
  }
}

proof fn is_nearly_as_long(moved: Vector, step: Vector) {
  require step.x.abs() <= 1002.0,
    step.y.abs() <= 1002.0,
    moved.x.abs() <= 1003.0,
    moved.y.abs() <= 1003.0
  require (moved.x - step.x).abs() <= 1e-12, (moved.y - step.y).abs() <= 1e-12
  claim size_of(moved) <= size_of(step) + 1e-10

  prove step.x.abs() <= size_of(step) + 1e-12 and step.y.abs() <= size_of(step) + 1e-12

  prove moved.x * moved.x <= step.x * step.x + 1e-11 * size_of(step) + 1e-22
  prove moved.y * moved.y <= step.y * step.y + 1e-11 * size_of(step) + 1e-22

  reach = size_of(step) + 5e-11
  prove moved.dot(moved) <= reach * reach
}
