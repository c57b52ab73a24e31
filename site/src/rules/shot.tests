import random
import ./helpers { longest_wait, settle }
import ./orders { Order }
import ./printed
import ./special/cooking
import ./special/samples { any_layout }
import ./vector { xy }

const last_shot = Shot { aim: 5, strength: 5, spin: 7 }

expect last_shot.pulled(xy(-18.0, 0.0)) == Shot { aim: 0, strength: 50, spin: 7 }
expect last_shot.pulled(xy(-60.0, -60.0)) == Shot { aim: 45, strength: 100, spin: 7 }
expect last_shot.pulled(xy(1.0, 2.0)) is none

test "a forecast is exactly what then happens" (shot: Shot, is_ravioli: Bool) {
  var kitchen = printed.set_up(:on_a_break)
  index = if is_ravioli { 1 } else { 0 }
  foreseen = forecast(kitchen, index, shot)
  kitchen.skim(index, shot.motion())
  _ = settle(edit kitchen)
  expect kitchen.plates[index] == foreseen.end
}

fn length_of(track: [Vector]) -> F64 {
  var length = 0.0
  for i in 1..track.size { length += track[i - 1].distance_to(track[i]) }
  length
}

// Takes the skim for real, food and all, and compares the plate's track with what was shown.
fn expect_end_hidden(edit kitchen: Kitchen, index: Int, shot: Shot) {
  shown = copy forecast(kitchen, index, shot).opening()
  var track = [copy kitchen.plates[index].center].list(), steps = 0, has_settled = false
  kitchen.skim(index, shot.motion())
  for _ in 0..longest_wait {
    if kitchen.is_at_rest() { break }
    if kitchen.plates[index].is_broken() or kitchen.are_plates_at_rest() { has_settled = true }
    if not has_settled { steps += 1 }
    _ = kitchen.step()
    if not kitchen.plates[index].is_broken() { track.push(kitchen.plates[index].center) }
  }

  expect kitchen.is_at_rest()

  // There's a dot for every eighth step of the first two fifths of the time, unless it's in the
  // last quarter of the way.
  last_quarter = 0.75 * length_of(track)
  dotted = List.filled_by(steps.ceil_div(8) * 2 / 5, i => 8 * i)
  expect shown
    == dotted.filter(step => length_of(track[..step + 1]) < last_quarter).map(step => track[step])
}

fn expect_ends_hidden(take kitchen: Kitchen, seed: u32) {
  var rng = random.new(seed)
  for _ in 0..3 {
    index = rng.below(kitchen.plates.size)
    if kitchen.plates[index].is_broken() { continue }

    // Most skims that give out early have hit something, so these go roughly at another plate.
    toward = kitchen.plates[rng.below(kitchen.plates.size)].center - kitchen.plates[index].center
    shot = Shot { aim: 0, strength: 0, spin: rng.between(-25, 25) }
    expect_end_hidden(edit kitchen, index, Shot {
      ..(shot.pulled(-toward.turned(rng.float() * 0.6 - 0.3)) else shot),
      strength: rng.between(0, 100),
    })
  }
}

test "on any ticket, the dots leave out the last quarter of the way, and no more" (
  order: Order,
  seed: u32,
) {
  set_time_limit(2m)
  expect_ends_hidden(printed.set_up(order), seed)
}

test "on any written ticket, however crowded, the dots leave out the last quarter and no more" (
  seed: u32,
) {
  set_time_limit(5m)
  expect_ends_hidden(cooking.set_up(any_layout(seed)), seed)
}
