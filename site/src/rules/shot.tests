import ./layouts
import ./vector { xy }

const last_shot = Shot { aim: 5, strength: 5, spin: 7 }

expect last_shot.pulled(xy(-18.0, 0.0)) == Shot { aim: 0, strength: 50, spin: 7 }
expect last_shot.pulled(xy(-60.0, -60.0)) == Shot { aim: 45, strength: 100, spin: 7 }
expect last_shot.pulled(xy(1.0, 2.0)) is none

test "a forecast is exactly what then happens" (shot: Shot, is_ravioli: Bool) {
  var kitchen = layouts.set_up(:on_a_break)
  index = if is_ravioli { 1 } else { 0 }
  foreseen = forecast(kitchen, index, shot)
  kitchen.skim(index, shot.motion())
  while not kitchen.is_at_rest() { _ = kitchen.step() }
  expect kitchen.plates[index] == foreseen.end
}
