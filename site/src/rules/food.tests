import ./motion { Motion }
import ./towel { Towel }
import ./vector { xy }

const tick = 1.0 / 240.0

test "a pea leaves the rim where it is, at the speed that it had over the counter" {
  motion = Motion { velocity: xy(50.0, 0.0), spin: 2.0 }
  plates = [Plate { center: xy(60.0, 40.0), angle: 1.5707963, motion }]
  var pea = Morsel {
    food: :pea,
    place: :on_plate(0, Perch { spot: xy(10.9, 0.0), slip: xy(100.0, 0.0) }),
  }

  pea.advance(Vector {}, plates, [], Top {}, tick)
  :on_counter(loose) = pea.place else panic("it should be on the counter")
  expect loose.spot.distance_to(xy(60.0, 51.26)) < 0.05

  // The rim there moves at 50 - 22.5 cm/s, and the climb took 13 cm/s off the pea's own 100.
  expect loose.velocity.distance_to(xy(27.5, 87.0)) < 2.0
}

test "a towel that's drawn slowly carries the food that has fallen on it" {
  var top = Top { towel: Towel(xy(60.0, 40.0)) }
  var pea = Morsel {
    food: :pea,
    place: :on_counter(Loose { spot: xy(60.0, 40.0), velocity: Vector {} }),
  }

  for step in 0..600 {
    if edit top.towel is some(towel) { towel.pull_to(xy(60.0 + F64(min(step, 400)) / 20.0, 40.0)) }
    top.advance(tick)
    pea.advance(Vector {}, [], [], top, tick)
  }

  expect pea.spot([]).distance_to(xy(80.0, 40.0)) < 0.5
}
