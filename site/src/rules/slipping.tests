// Food against a jolt that's measured from where the plate is seen to be, and not from a formula.
import ./dish { Dish }
import ./food { Food }
import ./grip { Perch }
import ./helpers { longest_wait }
import ./kitchen { Kitchen, tick }
import ./plate { Plate }
import ./shot { Shot }
import ./vector { xy }

// In centimeters a second, each second. These are written out, so that a change to one is noticed.
const grip_of_sauce = 245.25

table grip_of(food: Food) -> F64 {
  :pea      => 68.67
  :raviolo  => 588.6
  :custard  => 735.75
  :fishcake => 833.85
}

// Each piece of food and each dab with its grip, or none once it has left the plate.
fn perches(kitchen: Kitchen) -> List<(Perch, F64)?> {
  var found = List<(Perch, F64)?>()
  for morsel in kitchen.morsels {
    found.push(
      if morsel.place is :on_plate(_, perch) { (perch, grip_of(morsel.food)) } else { none }
    )
  }

  for dab in kitchen.sauce {
    found.push(if dab.has_dripped { none } else { (dab.perch, grip_of_sauce) })
  }

  found
}

// `seen` is the plate in three steps running. A measure from those lags by up to a step, which
// matters as much as the plate turns in that time.
fn expect_grip_rule(seen: [Plate; 3], before: Perch, after: Perch, grip: F64) {
  path = seen.map(plate => plate.to_counter(before.spot))
  measured = (path[0] - path[1] * 2.0 + path[2]).length() / (tick * tick)
  spin = max((seen[2].angle - seen[1].angle).abs(), (seen[1].angle - seen[0].angle).abs()) / tick
  twist = (seen[0].angle - 2.0 * seen[1].angle + seen[2].angle).abs() / (tick * tick)
  lag = 0.01 + 2.0 * spin * tick * (spin * spin + twist) * before.spot.length()
  if measured < grip - lag { expect after == before }
  if measured > grip + lag { expect after.slip is not none }
}

test "in any skim, food and sauce let go just when their spot is seen to outrun their grip" (
  dish: Dish,
  shot: Shot,
) {
  set_time_limit(2m)
  var kitchen = Kitchen()
  kitchen.add_plate(dish, xy(100.0, 50.0))
  kitchen.top.spills.pour(:oil, xy(70.0, 66.0), xy(140.0, 62.0), 7.0)
  var seen = [kitchen.plates[0]; 3]
  kitchen.skim(0, shot.motion())
  for _ in 0..longest_wait {
    if kitchen.are_plates_at_rest() { return }
    before = perches(kitchen)
    _ = kitchen.step()
    seen = [seen[1], seen[2], kitchen.plates[0]]

    // The back edge also shifts a plate, to part them, and that would spoil the measure.
    if seen[2].is_broken() or seen[2].center.y <= 11.001 { return }
    for i, after in perches(kitchen) {
      (some((from, grip)), some((to, _))) = (before[i], after) else continue
      if from.slip is none { expect_grip_rule(seen, from, to, grip) }
    }
  }

  panic("the plate never stopped")
}
