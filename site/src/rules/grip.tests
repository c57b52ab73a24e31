import ./motion { Motion }
import ./vector { xy }

const tick = 1.0 / 240.0
const bare = Surroundings { drag: 0.0 }

fn plate_with(motion: Motion = Motion {}, lurch: Motion = Motion {}, angle: F64 = 0.0) -> Plate {
  Plate { center: xy(50.0, 40.0), angle, motion, lurch }
}

fn ridden(take perch: Perch, plate: Plate, steps: Int) -> Perch {
  for _ in 0..steps { perch.ride(plate, 100.0, bare, tick) }
  perch
}

type Small = Int where -100 <= it <= 100

test "the jolt is the acceleration that a spot is seen to have" (
  spin: Small,
  twist: Small,
  push: Small,
  angle: Small,
) {
  motion = Motion { velocity: xy(80.0, 5.0), spin: F64(spin) / 10.0 }
  lurch = Motion { velocity: xy(F64(push), 40.0), spin: F64(twist) }
  plate = plate_with(motion: motion, lurch: lurch, angle: F64(angle))
  spot = xy(3.0, -5.0)
  moment = 0.0001
  seen = [-moment, 0.0, moment].map(time => {
    moved = motion * time + lurch * (time * time / 2.0)
    moved.velocity + spot.turned(plate.angle + moved.spin)
  })

  acceleration = (seen[0] - seen[1] * 2.0 + seen[2]) / (moment * moment)
  expect jolt(plate, spot).turned(plate.angle).distance_to(acceleration) < 0.01
}

test "a jolt that just equals the grip moves nothing, and a greater one leaves it behind" {
  perch = Perch { spot: xy(1.0, 2.0) }
  expect ridden(perch, plate_with(lurch: Motion { velocity: xy(100.0, 0.0) }), 240) == perch

  // It falls behind at 180 - 80 cm/s², for a quarter of a second.
  slipped = ridden(perch, plate_with(lurch: Motion { velocity: xy(180.0, 0.0) }), 60)
  expect slipped.spot.distance_to(xy(1.0 - 3.125, 2.0)) < 0.06
}

test "steady spin moves what's far from the center outward, and leaves what's near it" {
  plate = plate_with(motion: Motion { spin: 5.0 })
  expect ridden(Perch { spot: xy(3.9, 0.0) }, plate, 60).spot == xy(3.9, 0.0)
  far = ridden(Perch { spot: xy(4.1, 0.0) }, plate, 60).spot
  expect far.length() > 4.5 and far.y < 0.0
}

test "what's slipping comes to rest on a steady plate, and holds again" {
  perch = ridden(Perch { spot: Vector {}, slip: xy(20.0, 0.0) }, plate_with(), 240)
  expect perch.slip is none and perch.spot.x.is_near(2.5, 0.06)
}

// In one step, a grip of 100 cm/s² can take off 0.33 cm/s, and a jolt that it can bear 0.42 more.
test "what takes hold again was already all but still" (
  x: Small,
  y: Small,
  spin: Small,
  push: Small,
) {
  plate = plate_with(motion: Motion { spin: F64(spin) / 20.0 }, lurch: Motion {
    velocity: xy(F64(push), 0.0),
  })

  var perch = Perch { spot: xy(1.0, 2.0), slip: xy(F64(x), F64(y)) / 10.0 }
  for _ in 0..240 {
    before = perch.slip else break
    perch.ride(plate, 100.0, bare, tick)
    if perch.slip is none { expect before.length() <= 0.75 }
  }
}

// It starts at (53, 40) with the plate's own velocity there, which is 3 cm times the spin.
test "what has no grip goes straight over the counter, however its plate turns under it" (
  spin: Small,
) {
  var plate = plate_with(motion: Motion { spin: F64(spin) / 20.0 })
  var perch = Perch { spot: xy(3.0, 0.0) }
  for _ in 0..96 {
    plate.angle += plate.motion.spin * tick
    perch.ride(plate, 0.0, bare, tick)
  }

  expect plate.to_counter(perch.spot).distance_to(xy(53.0, 40.0 + 1.2 * plate.motion.spin)) < 0.2
}
