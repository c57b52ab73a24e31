import ./film { square, wet_depth }

test "a dry film has no outline, and a puddle's is its circle" {
  var liquid = Film()
  expect outlines(liquid, wet_depth).is_empty()
  liquid.pour(xy(50.0, 40.0), 6.0)
  [edge] = outlines(liquid, wet_depth) else panic("there should be one loop")
  expect edge.size > 30
  expect edge.all(point => point.distance_to(xy(50.0, 40.0)).is_near(6.0, 0.5))
}

test "an island and a puddle in the corner each get a loop" {
  var liquid = Film()
  liquid.pour(xy(50.0, 40.0), 12.0)
  liquid.wipe(square(xy(50.0, 40.0), 3.0), _ => true)
  liquid.pour(xy(200.0, 85.0), 4.0)
  expect outlines(liquid, wet_depth).size == 3
}

// A ray from a spot inside the drawing crosses its edges an odd number of times.
fn is_inside(loops: [List<Vector>], spot: Vector) -> Bool {
  var crossings = 0
  for points in loops {
    for i, a in points {
      b = points[(i + 1) % points.size]
      if (a.y > spot.y) != (b.y > spot.y)
          and a.x + (spot.y - a.y) / (b.y - a.y) * (b.x - a.x) > spot.x {
        crossings += 1
      }
    }
  }

  crossings % 2 == 1
}

type Near = Int where 0 <= it <= 24

test "what's drawn as wet is what a plate feels as wet" (drops: [(Near, Near); 8]) {
  var liquid = Film()
  for i, (x, y) in drops { liquid.pour(xy(F64(x), F64(y)), 0.7 * F64(i + 1)) }
  loops = outlines(liquid, wet_depth)
  for column in 0..24 {
    for row in 0..24 {
      spot = xy(F64(column), F64(row)) * spacing
      expect is_inside(loops, spot) == liquid.is_wet_at(spot)
    }
  }
}
