import ./motion { Motion }
import ./vector { xy }

fn spun(edit dab: Dab, spin: F64, steps: Int) -> List<Vector> {
  under = Plate { center: xy(50.0, 40.0), motion: Motion { spin } }
  var drips = List<Vector>()
  for _ in 0..steps {
    if dab.creep(under, 1.0 / 240.0) is some(drip) { drips.push(drip) }
  }

  drips
}

test "sauce stays put on a slow spin, and creeps toward the rim on a fast one" {
  var dab = Dab(0, xy(5.0, 0.0), 1.0)
  expect spun(edit dab, 6.9, 240).is_empty() and dab.perch.spot == xy(5.0, 0.0)
  expect spun(edit dab, 9.0, 120).is_empty() and 6.0 < dab.perch.spot.length() < 8.0
  expect dab.trail.size > 2 and dab.trail[0] == xy(5.0, 0.0)
}

test "sauce that reaches the rim drips there, once" {
  var dab = Dab(0, xy(5.0, 0.0), 1.0)
  drips = spun(edit dab, 14.0, 2400)
  expect drips.size == 1 and drips[0].distance_to(xy(50.0, 40.0)).is_near(11.0, 0.2)
  expect dab.is_at_rest()
}
