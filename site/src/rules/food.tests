import ./helpers { Heading }
import ./motion { Motion }
import ./spills { Liquid }
import ./towel { Towel }
import ./vector { polar, xy }

const tick = 1.0 / 240.0

test "a pea leaves the rim where it is, at the speed that it had over the counter" {
  motion = Motion { velocity: xy(50.0, 0.0), spin: 2.0 }
  plates = [Plate { center: xy(60.0, 40.0), angle: 1.5707963, motion }]
  var pea = Morsel {
    food: :pea,
    place: :on_plate(0, Perch { spot: xy(10.9, 0.0), slip: xy(100.0, 0.0) }),
  }

  pea.advance(Vector {}, plates, [], Top {}, tick)
  :on_counter(loose) = pea.place else panic("it should be on the counter")
  expect loose.spot.distance_to(xy(60.0, 51.26)) < 0.05

  // The rim there moves at 50 - 22.5 cm/s, and the climb took 13 cm/s off the pea's own 100.
  expect loose.velocity.distance_to(xy(27.5, 87.0)) < 2.0
}

test "a towel that's drawn slowly carries the food that has fallen on it" {
  var top = Top { towel: Towel(xy(60.0, 40.0)) }
  var pea = Morsel {
    food: :pea,
    place: :on_counter(Loose { spot: xy(60.0, 40.0), velocity: Vector {} }),
  }

  for step in 0..600 {
    if edit top.towel is some(towel) { towel.pull_to(xy(60.0 + F64(min(step, 400)) / 20.0, 40.0)) }
    top.advance(tick)
    pea.advance(Vector {}, [], [], top, tick)
  }

  expect pea.spot([]).distance_to(xy(80.0, 40.0)) < 0.5
}

// A pea that's slipping in the middle of a plate.
fn loosened_pea() -> Morsel {
  Morsel { food: :pea, place: :on_plate(0, Perch { spot: Vector {}, slip: Vector {} }) }
}

// A push of 58 cm/s² is within a pea's grip, but keeps one that's slipping going at 2.2 mm/s.
fn creep(edit pea: Morsel, plate_speed: F64, steps: Int) {
  plates = [Plate { center: xy(60.0, 40.0), motion: Motion { velocity: xy(plate_speed, 0.0) } }]
  for _ in 0..steps { pea.advance(xy(58.0, 0.0), plates, [], Top {}, tick) }
}

test "a pea that creeps on a still plate stalls, but not at once" {
  var pea = loosened_pea()
  creep(edit pea, 0.0, 240 * 2)
  expect not pea.is_at_rest()
  creep(edit pea, 0.0, 240)
  expect pea.is_at_rest()
}

test "a pea never stalls on a moving plate, and its wait starts over when that stops" {
  var pea = loosened_pea()
  for (plate_speed, seconds) in [(0.0, 2), (10.0, 6), (0.0, 2)] {
    creep(edit pea, plate_speed, 240 * seconds)
    expect not pea.is_at_rest()
  }
}

fn loose_pea(spot: Vector, velocity: Vector) -> Morsel {
  Morsel { food: :pea, place: :on_counter(Loose { spot, velocity }) }
}

fn speed_of(morsel: Morsel) -> F64 {
  match morsel.place {
    :on_counter(loose) | :on_floor(loose) => loose.velocity.length()
    :on_plate(_, _) => panic("it should be loose")
  }
}

// A pea feels 0.7 of a surface's friction, and all of its plowing. At 100 cm/s, that's
// 0.7 × 981 × friction + 100 × plowing.
test "a loose pea is slowed by what's under it, right up to a puddle's edge" {
  for (liquid, braking) in [(Liquid.water, 253.734), (:oil, 126.867), (:sauce, 206.01)] {
    var top = Top {}
    top.spills.pour(liquid, xy(60.0, 40.0), xy(60.0, 40.0), 10.0)
    for (x, expected) in [(49.5, 82.404), (50.5, braking), (69.5, braking), (70.5, 82.404)] {
      var pea = loose_pea(xy(x, 40.0), xy(100.0, 0.0))
      pea.advance(Vector {}, [], [], top, tick)
      expect ((100.0 - speed_of(pea)) / tick).is_near(expected, 0.001)
    }
  }
}

test "a loose pea bounces off a plate, a pot and the back edge with 0.4 of its speed" {
  plates = [Plate { center: xy(60.0, 40.0) }]
  pots = [Pot { center: xy(120.0, 40.0), radius: 13.0 }]
  for (spot, way) in [
    (xy(48.0, 40.0), xy(1.0, 0.0)), (xy(106.0, 40.0), xy(1.0, 0.0)), (xy(20.0, 0.2), xy(0.0, -1.0)),
  ] {
    var pea = loose_pea(spot, way * 100.0)
    pea.advance(Vector {}, plates, pots, Top {}, tick)
    :on_counter(loose) = pea.place else panic("it should be on the counter")
    expect loose.velocity.distance_to(way * -39.86) < 0.01
  }
}

type Speed = Int where 0 <= it <= 600

test "among still things, a loose pea only slows, and stops within five seconds" (
  liquid: Liquid,
  start: Heading,
  heading: Heading,
  speed: Speed,
) {
  var top = Top { towel: Towel(xy(165.0, 60.0)) }
  top.spills.pour(liquid, xy(60.0, 30.0), xy(60.0, 30.0), 55.0)
  plates = [Plate { center: xy(60.0, 11.0) }, Plate { center: xy(82.0, 14.0) }]
  pots = [Pot { center: xy(70.0, 36.0), radius: 13.0 }]
  spot = xy(70.0, 42.0) + polar(40.0, F64(start).to_radians())
  var pea = loose_pea(spot, polar(F64(speed), F64(heading).to_radians()))
  for _ in 0..240 * 5 {
    before = speed_of(pea)
    pea.advance(Vector {}, plates, pots, top, tick)
    expect speed_of(pea) <= before + 1e-9
  }

  expect pea.is_at_rest()
}
