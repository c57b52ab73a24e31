import ./vector { polar }

type Small = Int where -200 <= it <= 200
data Throw { x: Small, y: Small, spin: Small }

fn moving(center: Vector, throw: Throw) -> Plate {
  velocity = xy(F64(throw.x), F64(throw.y))
  Plate { center, motion: Motion { velocity, spin: F64(throw.spin) / 10.0 } }
}

test "two plates that meet keep their momentum, gain no energy and come apart" (
  first: Throw,
  second: Throw,
  angle: Small,
) {
  var a = moving(xy(50.0, 40.0), first)
  var b = moving(a.center + polar(21.0, F64(angle)), second)
  energy = a.motion.energy() + b.motion.energy()
  momentum = a.motion.velocity + b.motion.velocity
  _ = hit_plate(edit a, edit b)
  expect a.motion.energy() + b.motion.energy() <= energy + 1e-9
  expect momentum.distance_to(a.motion.velocity + b.motion.velocity) < 1e-9
  expect a.center.distance_to(b.center).is_near(22.0, 1e-9)
  expect (b.motion.velocity - a.motion.velocity).dot(b.center - a.center) >= -1e-9
}

test "a pot gives a plate no energy" (throw: Throw, angle: Small) {
  pot = Pot { center: xy(100.0, 40.0), radius: 14.0 }
  var plate = moving(pot.center + polar(24.0, F64(angle)), throw)
  energy = plate.motion.energy()
  _ = hit_pot(edit plate, pot)
  expect plate.motion.energy() <= energy + 1e-9
  expect plate.center.distance_to(pot.center).is_near(25.0, 1e-9)
}

test "a spinning plate rolls off the back edge to one side" {
  var plate = moving(xy(50.0, 10.5), Throw { x: 0, y: -100, spin: 100 })
  expect hit_back_edge(edit plate) == 100.0
  expect plate.motion.velocity.distance_to(xy(-31.0, 55.0)) < 1e-9
  expect plate.center.y == 11.0 and plate.motion.spin < 10.0
}
