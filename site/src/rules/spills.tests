import ./counter
import ./film
import ./vector { xy }

fn puddle(liquid: Liquid, center: Vector, radius: F64) -> Spills {
  var spills = Spills {}
  spills.pour(liquid, center, center, radius)
  spills
}

test "the grid covers the counter exactly" {
  expect F64(film.columns - 1) * film.spacing == counter.length
  expect F64(film.rows - 1) * film.spacing == counter.depth
}

test "a puddle is as wide as it was poured" {
  for liquid in Liquid.all {
    spills = puddle(liquid, xy(50.0, 40.0), 6.0)
    expect spills.surface_at(xy(55.7, 40.0)) == liquid.surface
    expect spills.surface_at(xy(50.0, 34.3)) == liquid.surface
    expect spills.surface_at(xy(56.3, 40.0)) == :steel
    expect spills.surface_at(xy(45.5, 44.5)) == :steel
  }
}

test "oil lies on water and sauce on both, whichever was poured first" {
  spot = xy(50.0, 40.0)
  var spills = puddle(:sauce, spot, 3.0)
  spills.pour(:oil, spot, spot, 6.0)
  spills.pour(:water, spot, spot, 9.0)
  found = [51.0, 55.0, 58.0, 61.0].map(x => spills.surface_at(xy(x, 40.0)))
  expect found == [Surface.sauce, :oil, :water, :steel]
}

test "a streak has no gaps, and may run off the counter" {
  var spills = Spills {}
  spills.pour(:oil, xy(-40.0, 84.0), xy(260.0, 84.0), 3.0)
  expect every x in 0..=200 { spills.surface_at(xy(F64(x), 84.0)) == :oil }
  expect spills.surface_at(xy(-5.0, 84.0)) == :steel and spills.surface_at(xy(9.0, 1.0)) == :steel
}

test "a sponge dries only what it passes over" {
  var spills = puddle(:water, xy(50.0, 40.0), 12.0)
  spills.sponge(xy(50.0, 10.0), xy(50.0, 70.0), 4.0)
  expect spills.surface_at(xy(51.0, 45.0)) == :steel
  expect spills.surface_at(xy(57.0, 40.0)) == :water
}

test "a point that's dragged through a puddle draws a streak out of its far side" {
  var spills = puddle(:sauce, xy(50.0, 40.0), 6.0)
  for x in 30..120 { spills.smear(xy(F64(x), 40.0), xy(F64(x + 1), 40.0)) }
  expect spills.surface_at(xy(70.0, 40.0)) == :sauce
  expect spills.surface_at(xy(70.0, 43.0)) == :steel
  expect spills.surface_at(xy(40.0, 40.0)) == :steel
  expect spills.surface_at(xy(110.0, 40.0)) == :steel
}

type Near = Int where 0 <= it <= 40
type Radius = Int where 3 <= it <= 12
data Puddle { liquid: Liquid, x: Near, y: Near, radius: Radius }

// The plain model has only circles. The grid blurs an edge, so spots near one are left out.
test "a spot has the topmost liquid of the puddles that cover it" (
  puddles: [Puddle; 5],
  is_far_corner: Bool,
) {
  corner = if is_far_corner { xy(160.0, 45.0) } else { xy(0.0, 0.0) }
  var spills = Spills {}
  for poured in puddles {
    center = corner + xy(F64(poured.x), F64(poured.y))
    spills.pour(poured.liquid, center, center, F64(poured.radius))
  }

  for x in 0..=40 {
    for y in 0..=40 {
      inside = puddles.map(one => F64(one.radius) - F64(one.x - x).hypot(F64(one.y - y)))
      if inside.any(distance => distance.abs() < 1.25) { continue }

      var expected = Surface.steel
      for (liquid, surface) in [(Liquid.water, Surface.water), (:oil, :oil), (:sauce, :sauce)] {
        if any i in 0..5 { puddles[i].liquid == liquid and inside[i] > 0.0 } { expected = surface }
      }

      expect spills.surface_at(corner + xy(F64(x), F64(y))) == expected
    }
  }
}
