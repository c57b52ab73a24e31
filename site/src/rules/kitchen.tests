import ./motion { Motion }
import ./towel { Towel }
import ./vector { Vector, xy }

fn with_plates(centers: [Vector], take top: Top = Top {}) -> Kitchen {
  Kitchen { top, plates: centers.map(center => Plate { center }) }
}

fn settle(edit kitchen: Kitchen) -> List<Noise> {
  var noises = List<Noise>()
  for _ in 0..240 * 30 {
    if kitchen.is_at_rest() { return noises }
    noises.append(kitchen.step())
  }

  panic("the kitchen never came to rest")
}

fn eastward(speed: F64, spin: F64 = 0.0) -> Motion { Motion { velocity: xy(speed, 0.0), spin } }

// The push adds 720 cm/s² for a quarter of a second, and friction takes 117.7 all the way.
test "a skimmed plate stops where the textbook says" {
  var kitchen = with_plates([xy(30.0, 40.0)])
  kitchen.plates[0].skim(eastward(180.0))
  expect settle(edit kitchen).is_empty()
  expect kitchen.plates[0].center.distance_to(xy(30.0 + 18.8 + 96.3, 40.0)) < 0.3
}

test "a wet streak along one side bends a plate away, and gets smeared" {
  var kitchen = with_plates([xy(30.0, 40.0)])
  kitchen.top.spills.pour(:water, xy(60.0, 34.0), xy(110.0, 34.0), 6.0)
  expect kitchen.top.ground_at(xy(122.0, 39.0)).surface == :steel
  kitchen.plates[0].skim(eastward(190.0))
  _ = settle(edit kitchen)
  expect kitchen.plates[0].center.y > 47.0
  expect any y in 34..46 { kitchen.top.ground_at(xy(122.0, F64(y))).surface == :water }
}

test "one plate knocks another on, with a clink" {
  var kitchen = with_plates([xy(30.0, 40.0), xy(90.0, 40.0)])
  kitchen.plates[0].skim(eastward(180.0))
  expect settle(edit kitchen) is [:clink(_)]
  expect kitchen.plates[0].center.x < 80.0 and kitchen.plates[1].center.x > 120.0
}

test "a plate that goes over the edge breaks on the floor, and can't be skimmed again" {
  var kitchen = with_plates([xy(150.0, 40.0)])
  kitchen.plates[0].skim(eastward(180.0))
  expect settle(edit kitchen) == [Noise.smash]
  expect kitchen.plates[0].is_broken and 200.0 < kitchen.plates[0].center.x < 213.0
  kitchen.plates[0].skim(eastward(-180.0))
  expect kitchen.is_at_rest()
}

test "a held plate follows the hand, and one that's held by its rim swings round" {
  var kitchen = with_plates([xy(50.0, 40.0)])
  kitchen.plates[0].grab(xy(50.0, 49.0))
  kitchen.plates[0].lead_to(xy(120.0, 49.0))
  for _ in 0..480 { _ = kitchen.step() }
  expect kitchen.plates[0].to_counter(xy(0.0, 9.0)).distance_to(xy(120.0, 49.0)) < 0.5
  expect kitchen.plates[0].angle.abs() > 0.5
}

fn on_towel() -> Kitchen {
  with_plates([xy(60.0, 40.0)], top: Top { towel: Towel(xy(60.0, 40.0)) })
}

test "a whipped towel leaves the plate nearly where it was, and mops as it goes" {
  var kitchen = on_towel()
  kitchen.top.spills.pour(:oil, xy(105.0, 40.0), xy(105.0, 70.0), 4.0)
  if edit kitchen.top.towel is some(towel) { towel.whip() }
  _ = settle(edit kitchen)
  expect 60.0 < kitchen.plates[0].center.x < 62.0
  expect not kitchen.top.has_towel_at(xy(71.0, 40.0))
  expect [40.0, 70.0].map(y => kitchen.top.ground_at(xy(105.0, y)).surface) == [:steel, :oil]
}

test "a towel that's drawn slowly takes the plate along" {
  var kitchen = on_towel()
  for step in 0..=480 {
    if edit kitchen.top.towel is some(towel) { towel.pull_to(xy(60.0 + F64(step) / 8.0, 40.0)) }
    _ = kitchen.step()
  }

  _ = settle(edit kitchen)
  expect kitchen.plates[0].center.distance_to(xy(120.0, 40.0)) < 1.0
}
