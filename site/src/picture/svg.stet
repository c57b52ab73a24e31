// Text for SVG's attributes. The picture's unit is the centimeter, as in the rules.
import ../rules/vector { Vector }

pub fn point(spot: Vector) -> Text { "{spot.x.round_to(2)} {spot.y.round_to(2)}" }

pub fn at(spot: Vector) -> Text { "translate({point(spot)})" }

pub fn turned(angle: F64) -> Text { "rotate({angle.to_degrees().round_to(1)})" }

pub fn line_through(spots: [Vector]) -> Text { "M" + spots.map(point).join("L") }

// A closed curve that rounds off each corner of the loop.
pub fn smooth_loop(corners: [Vector]) -> Text {
  var path = "M{point((corners[corners.size - 1] + corners[0]) / 2.0)}"
  for i, corner in corners {
    path.add("Q{point(corner)} {point((corner + corners[(i + 1) % corners.size]) / 2.0)}")
  }

  path + "Z"
}

expect line_through([Vector { x: 1.004 }, Vector { y: -2.5 }]) == "M1 0L0 -2.5"

expect smooth_loop([Vector {}, Vector { x: 2.0 }, Vector { y: 2.0 }])
  == "M0 1Q0 0 1 0Q2 0 1 1Q0 2 0 1Z"
