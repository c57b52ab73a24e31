import ./motion { Motion }
import ./towel { Towel }
import ./vector { xy }

const tick = 1.0 / 240.0

test "a pea leaves the rim where it is, at the speed that it had over the counter" {
  motion = Motion { velocity: xy(50.0, 0.0), spin: 2.0 }
  plates = [Plate { center: xy(60.0, 40.0), angle: 1.5707963, motion }]
  var pea = Morsel {
    food: :pea,
    place: :on_plate(0, Perch { spot: xy(10.9, 0.0), slip: xy(100.0, 0.0) }),
  }

  pea.advance(Vector {}, plates, [], Top {}, tick)
  :on_counter(loose) = pea.place else panic("it should be on the counter")
  expect loose.spot.distance_to(xy(60.0, 51.26)) < 0.05

  // The rim there moves at 50 - 22.5 cm/s, and the climb took 13 cm/s off the pea's own 100.
  expect loose.velocity.distance_to(xy(27.5, 87.0)) < 2.0
}

test "a towel that's drawn slowly carries the food that has fallen on it" {
  var top = Top { towel: Towel(xy(60.0, 40.0)) }
  var pea = Morsel {
    food: :pea,
    place: :on_counter(Loose { spot: xy(60.0, 40.0), velocity: Vector {} }),
  }

  for step in 0..600 {
    if edit top.towel is some(towel) { towel.pull_to(xy(60.0 + F64(min(step, 400)) / 20.0, 40.0)) }
    top.advance(tick)
    pea.advance(Vector {}, [], [], top, tick)
  }

  expect pea.spot([]).distance_to(xy(80.0, 40.0)) < 0.5
}

// A pea that's slipping in the middle of a plate.
fn loosened_pea() -> Morsel {
  Morsel { food: :pea, place: :on_plate(0, Perch { spot: Vector {}, slip: Vector {} }) }
}

// A push of 58 cm/s² is within a pea's grip, but keeps one that's slipping going at 2.2 mm/s.
fn creep(edit pea: Morsel, plate_speed: F64, steps: Int) {
  plates = [Plate { center: xy(60.0, 40.0), motion: Motion { velocity: xy(plate_speed, 0.0) } }]
  for _ in 0..steps { pea.advance(xy(58.0, 0.0), plates, [], Top {}, tick) }
}

test "a pea that creeps on a still plate stalls, but not at once" {
  var pea = loosened_pea()
  creep(edit pea, 0.0, 240 * 2)
  expect not pea.is_at_rest()
  creep(edit pea, 0.0, 240)
  expect pea.is_at_rest()
}

test "a pea never stalls on a moving plate, and its wait starts over when that stops" {
  var pea = loosened_pea()
  for (plate_speed, seconds) in [(0.0, 2), (10.0, 6), (0.0, 2)] {
    creep(edit pea, plate_speed, 240 * seconds)
    expect not pea.is_at_rest()
  }
}
