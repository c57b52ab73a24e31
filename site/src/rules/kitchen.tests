import ./food { Food }
import ./helpers { Heading, eastward, longest_wait, settle, step_until, take_steps }
import ./orders { Order, Score, judge }
import ./printed
import ./shot { Shot }
import ./towel { Towel }
import ./vector { polar, xy }

fn with_plates(centers: [Vector], take top: Top = Top {}) -> Kitchen {
  var kitchen = Kitchen(top: top)
  for center in centers { kitchen.add_plate(:peas, center) }
  kitchen
}

// The push adds 720 cm/s² for a quarter of a second, and friction takes 117.7 all the way.
test "a skimmed plate stops where the textbook says" {
  var kitchen = with_plates([xy(30.0, 40.0)])
  kitchen.skim(0, eastward(180.0))
  expect settle(edit kitchen).is_empty()
  expect kitchen.plates[0].center.distance_to(xy(30.0 + 18.8 + 96.3, 40.0)) < 0.3
}

test "a wet streak along one side bends a plate away, and gets smeared" {
  var kitchen = with_plates([xy(30.0, 40.0)])
  kitchen.top.spills.pour(:water, xy(60.0, 34.0), xy(110.0, 34.0), 6.0)
  expect kitchen.top.ground_at(xy(122.0, 39.0)).surface == :steel
  kitchen.skim(0, eastward(190.0))
  _ = settle(edit kitchen)
  expect kitchen.plates[0].center.y > 47.0
  expect any y in 34..46 { kitchen.top.ground_at(xy(122.0, F64(y))).surface == :water }
}

// The foot reaches 8 cm from the center, so 11 of its points are past the front edge.
test "a plate that overhangs an oiled edge glides straight along it" {
  var kitchen = with_plates([xy(20.0, 84.0)])
  kitchen.top.spills.pour(:oil, xy(0.0, 80.0), xy(200.0, 80.0), 9.0)
  kitchen.skim(0, eastward(70.0))
  expect settle(edit kitchen).is_empty()
  expect kitchen.plates[0].center.distance_to(xy(125.6, 84.0)) < 0.1
}

test "one plate knocks another on, with a clink" {
  var kitchen = with_plates([xy(30.0, 40.0), xy(90.0, 40.0)])
  kitchen.skim(0, eastward(180.0))
  expect settle(edit kitchen) is [:clink(_)]
  expect kitchen.plates[0].center.x < 80.0 and kitchen.plates[1].center.x > 120.0
}

test "a plate that goes over the edge breaks on the floor, and can't be skimmed again" {
  var kitchen = with_plates([xy(150.0, 40.0)])
  kitchen.skim(0, eastward(180.0))
  expect settle(edit kitchen) == [Noise.smash]
  expect kitchen.plates[0].is_broken() and 200.0 < kitchen.plates[0].center.x < 213.0
  kitchen.skim(0, eastward(-180.0))
  expect kitchen.is_at_rest()
}

test "a held plate follows the hand, and one that's held by its rim swings round" {
  var kitchen = with_plates([xy(50.0, 40.0)])
  kitchen.grab(0, xy(50.0, 49.0))
  kitchen.lead_to(0, xy(120.0, 49.0))
  take_steps(edit kitchen, 480)
  expect kitchen.plates[0].to_counter(xy(0.0, 9.0)).distance_to(xy(120.0, 49.0)) < 0.5
  expect kitchen.plates[0].angle.abs() > 0.5
}

fn on_towel() -> Kitchen {
  with_plates([xy(60.0, 40.0)], top: Top { towel: Towel(xy(60.0, 40.0)) })
}

test "a whipped towel leaves the plate nearly where it was, and mops as it goes" {
  var kitchen = on_towel()
  kitchen.top.spills.pour(:oil, xy(105.0, 40.0), xy(105.0, 70.0), 4.0)
  if edit kitchen.top.towel is some(towel) { towel.whip() }
  _ = settle(edit kitchen)
  expect 60.0 < kitchen.plates[0].center.x < 62.0
  expect not kitchen.top.has_towel_at(xy(71.0, 40.0))
  expect [40.0, 70.0].map(y => kitchen.top.ground_at(xy(105.0, y)).surface) == [:steel, :oil]
}

test "a plate that slides over the towel doesn't smear what's under it" {
  var kitchen = on_towel()
  kitchen.top.spills.pour(:sauce, xy(60.0, 40.0), xy(60.0, 40.0), 12.0)
  before = copy kitchen.top.spills
  kitchen.skim(0, eastward(120.0))
  _ = settle(edit kitchen)
  expect kitchen.plates[0].center.x > 63.0 and kitchen.top.spills == before
}

test "a towel that's drawn slowly takes the plate along" {
  var kitchen = on_towel()
  for step in 0..=480 {
    if edit kitchen.top.towel is some(towel) { towel.pull_to(xy(60.0 + F64(step) / 8.0, 40.0)) }
    _ = kitchen.step()
  }

  _ = settle(edit kitchen)
  expect kitchen.plates[0].center.distance_to(xy(120.0, 40.0)) < 1.0
}

// How many are on plates, on the counter and on the floor.
fn tally(kitchen: Kitchen, food: Food) -> (Int, Int, Int) {
  places = kitchen.morsels.filter(morsel => morsel.food == food).map(morsel => morsel.place)
  (
    places.count(place => place is :on_plate(_, _)),
    places.count(place => place is :on_counter(_)),
    places.count(place => place is :on_floor(_)),
  )
}

test "an ordinary skim rolls the peas about, and leaves the fishcake where it was" {
  var kitchen = with_plates([xy(30.0, 40.0)])
  before = copy kitchen.morsels
  kitchen.skim(0, eastward(180.0))
  take_steps(edit kitchen, 48)
  expect every i in 1..13 { kitchen.morsels[i] != before[i] }
  _ = settle(edit kitchen)
  expect kitchen.morsels[0] == before[0] and tally(kitchen, :pea) == (12, 0, 0)
}

test "a wild spin throws peas onto the counter" {
  var kitchen = with_plates([xy(100.0, 40.0)])
  kitchen.skim(0, Motion { spin: 24.0 })
  _ = settle(edit kitchen)
  (plated, on_counter, on_floor) = tally(kitchen, :pea)
  expect on_counter > 0 and plated + on_counter + on_floor == 12
}

test "a ticket waits for a pea that's rolling over the rim of a still plate, which costs a star" {
  var kitchen = with_plates([xy(150.0, 38.0)])

  // One sharp jolt sets the outermost pea going at 200 cm/s.
  jolting = Plate { ..kitchen.plates[0], lurch: eastward(-200.0 / tick) }
  kitchen.morsels[9].advance(Vector {}, [jolting], [], Top {}, tick)
  expect kitchen.are_plates_at_rest() and tally(kitchen, :pea) == (12, 0, 0)
  dry_run = Order.dry_run.goal()
  expect judge(dry_run, kitchen, 1) == :waiting
  _ = settle(edit kitchen)
  expect judge(dry_run, kitchen, 1) == :served(Score { is_clean: false, is_quick: true })
}

test "a plate that breaks leaves all of its food on the floor" {
  var kitchen = with_plates([xy(170.0, 40.0)])
  kitchen.skim(0, eastward(130.0))
  _ = settle(edit kitchen)
  expect tally(kitchen, :pea) == (0, 0, 12) and tally(kitchen, :fishcake) == (0, 0, 1)
}

test "sauce that's spun off a plate becomes a spill" {
  var kitchen = Kitchen()
  kitchen.add_plate(:ravioli, xy(100.0, 40.0))
  kitchen.skim(0, Motion { spin: 22.0 })
  _ = settle(edit kitchen)
  expect any i in 0..60 {
    kitchen.top.ground_at(xy(100.0, 40.0) + polar(11.0, F64(i) / 10.0)).surface == :sauce
  }
}

// The sauce is still creeping over the rim as the plate goes over the front edge.
test "sauce on a plate that has broken doesn't drip back onto the counter" {
  var kitchen = printed.set_up(:on_a_break)
  kitchen.skim(1, Shot { aim: 9, strength: 46, spin: 25 }.motion())
  step_until(edit kitchen, now => now.plates[1].is_broken())
  expect kitchen.plates[1].is_broken() and kitchen.sauce.any(dab => not dab.is_at_rest())
  spilled = kitchen.top.spills.sauce.depths.sum()
  _ = settle(edit kitchen)
  expect kitchen.top.spills.sauce.depths.sum() == spilled
}

type Speed = Int where 0 <= it <= 300
type Spin = Int where -20 <= it <= 20
data Throw { heading: Heading, speed: Speed, spin: Spin }

test "after any three throws at once, plates only lose energy and everything comes to rest" (
  throws: [Throw; 3],
) {
  var kitchen = Kitchen(pots: [Pot { center: xy(100.0, 45.0), radius: 13.0 }])
  kitchen.top.spills.pour(:water, xy(40.0, 30.0), xy(160.0, 20.0), 6.0)
  kitchen.top.spills.pour(:oil, xy(60.0, 70.0), xy(130.0, 60.0), 7.0)
  for i, throw in throws {
    kitchen.add_plate(Dish.all[i], xy(50.0 + 50.0 * F64(i), if i == 1 { 15.0 } else { 45.0 }))
    velocity = polar(F64(throw.speed), F64(throw.heading).to_radians())
    kitchen.skim(i, Motion { velocity, spin: F64(throw.spin) })
  }

  take_steps(edit kitchen, 61)
  for _ in 0..longest_wait {
    if kitchen.is_at_rest() { break }
    before = energy(kitchen)
    _ = kitchen.step()
    expect energy(kitchen) <= before + 1e-9
  }

  expect kitchen.is_at_rest()
  expect kitchen.plates.all(plate => plate.is_broken() != worktop.has(plate.center))
}

fn energy(kitchen: Kitchen) -> F64 { kitchen.plates.sum(plate => plate.motion.energy()) }

test "a plate that jams between a pot and the back edge ends just the same at any frame rate" {
  ends = [1, 4, 7, 12].map(steps_a_frame => {
    var kitchen = Kitchen(pots: [Pot { center: xy(60.0, 32.0), radius: 11.0 }])
    kitchen.add_plate(:custard, xy(30.0, 11.0))
    kitchen.skim(0, Shot { aim: 0, strength: 36, spin: 0 }.motion())
    for _ in 0..longest_wait by steps_a_frame {
      if kitchen.is_at_rest() { break }
      _ = kitchen.run(steps_a_frame)
    }

    expect kitchen.is_at_rest()
    kitchen.plates[0]
  })

  expect ends.all(end => end == ends[0])
}
