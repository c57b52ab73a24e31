import ./helpers { Heading, eastward }
import ./surface { Surface }
import ./vector { xy }

const tick = 1.0 / 240.0

type Speed = Int where -4000 <= it <= 4000
type Spin = Int where -300 <= it <= 300

fn standing_on(ground_at: fn(Vector) -> Ground) -> List<Contact> {
  foot.map(offset => Contact { offset, ground: ground_at(offset) })
}

fn patchwork(surfaces: [Surface; 24]) -> List<Contact> {
  List.filled_by(24, i => Contact { offset: foot[i], ground: Ground { surface: surfaces[i] } })
}

data Slide { end: Vector, seconds: F64, turned: F64 }

fn slide(start: Motion, surface_at: fn(Vector) -> Surface) -> Slide {
  var motion = start, path = Slide { end: Vector {}, seconds: 0.0, turned: 0.0 }
  while not motion.is_still() {
    contacts = standing_on(offset => Ground { surface: surface_at(path.end + offset) })
    motion = rub(motion, contacts, tick)
    path.end += motion.velocity * tick
    path.turned += motion.spin * tick
    path.seconds += tick
    expect path.seconds < 30.0
  }

  path
}

test "a plate with no spin slides straight, as far as the textbook says" {
  for surface in [Surface.steel, Surface.sauce, Surface.towel] {
    end = slide(eastward(150.0), _ => surface).end
    expect end.x.is_near(150.0 * 150.0 / (2.0 * surface.friction * 981.0), 0.5)
    expect end.y.abs() < 1e-6
  }
}

// A puddle slows a plate by a + b v, where b is a quarter of its plowing, as the mean of cos² over
// the leading half of a circle is a quarter. This is that equation's distance.
test "a plate glides farther on water than on steel, and farther still on oil" {
  var shorter = slide(eastward(100.0), _ => :steel).end.x
  for surface in [Surface.water, Surface.oil] {
    (a, b) = (surface.friction * 981.0, surface.plowing / 4.0)
    distance = slide(eastward(100.0), _ => surface).end.x
    expect distance.is_near(100.0 / b - a / (b * b) * (1.0 + b * 100.0 / a).ln(), 0.5)
    expect distance > 1.5 * shorter
    shorter = distance
  }
}

test "a plate spins on the spot for as long as the textbook says" {
  path = slide(Motion { spin: 12.0 }, _ => :steel)
  expect path.seconds.is_near(12.0 * 52.0 / (0.12 * 981.0 * 8.0), 0.02)
  expect path.end.length() < 1e-6
}

test "spin lengthens a slide, and a slide lengthens a spin" {
  both = slide(eastward(100.0, spin: 12.0), _ => :steel)
  expect both.end.x > 1.15 * slide(eastward(100.0), _ => :steel).end.x
  expect both.turned > 1.15 * slide(Motion { spin: 12.0 }, _ => :steel).turned
}

test "a spinning plate curls the way it spins, the same amount either way" {
  clockwise = slide(eastward(170.0, spin: 10.0), _ => :steel).end
  counterclockwise = slide(eastward(170.0, spin: -10.0), _ => :steel).end
  expect clockwise.y > 15.0
  expect counterclockwise.distance_to(xy(clockwise.x, -clockwise.y)) < 1e-6
}

test "water under one side turns a plate that had no spin, and makes it swerve away" {
  path =
    slide(eastward(150.0), spot => if spot.y < -1.0 and spot.x < 70.0 { :water } else { :steel })
  expect path.turned > 1.0
  expect path.end.y > 5.0
}

test "the solver takes energy away by itself, without the check in rub" (
  surfaces: [Surface; 24],
  x: Speed,
  y: Speed,
  spin: Spin,
) {
  for scale in [0.1, 0.001, 0.00001] {
    motion = Motion { velocity: xy(F64(x), F64(y)), spin: F64(spin) } * scale
    if motion.is_still() { continue }
    contacts = patchwork(surfaces)
    expect solve(plow(motion, contacts, tick), contacts, tick).energy() < motion.energy()
  }
}

test "the solver agrees with adding up each point's friction" (
  surfaces: [Surface; 24],
  spin: Spin,
) {
  motion = Motion { velocity: xy(260.0, -90.0), spin: F64(spin) / 15.0 }
  contacts = patchwork(surfaces)
  var plain = copy motion
  for i, drag in drags(motion, contacts) {
    force = motion.at(foot[i]).direction() * -drag
    plain.velocity += force * tick
    plain.spin += foot[i].cross(force) / inertia * tick
  }

  expect (solve(motion, contacts, tick) - plain).energy() < 0.001
}

// A plain model, with its own numbers and none of the code's helpers. It's the friction and the
// plowing of each surface, and the acceleration that they give a plate on still ground.
table plain_surface(surface: Surface) -> (F64, F64) {
  :steel => (0.12, 0.0)
  :water => (0.02, 2.4)
  :oil   => (0.01, 1.2)
  :sauce => (0.3, 0.0)
  :towel => (0.34, 0.0)
}

fn plain_acceleration(x: F64, y: F64, spin: F64, surfaces: [Surface; 24]) -> Motion {
  angles = List.filled_by(24, i => F64(15 * i).to_radians())
  headings = angles.map(angle => (y + 8.0 * spin * angle.cos()).atan2(x - 8.0 * spin * angle.sin()))
  var braking_x = 0.0, braking_y = 0.0
  for i, heading in headings {
    braking_x += plain_surface(surfaces[i]).0 * heading.cos() / 24.0
    braking_y += plain_surface(surfaces[i]).0 * heading.sin() / 24.0
  }

  lean = min(7.5 * braking_x.hypot(braking_y), 0.9)
  var total = Motion {}
  for i, angle in angles {
    (friction, plowing) = plain_surface(surfaces[i])
    pull = friction * 981.0 * (1.0 - lean * (angle - braking_y.atan2(braking_x)).cos()) / 24.0
    wave = plowing * max(x * angle.cos() + y * angle.sin(), 0.0) / 24.0
    total.velocity.x -= pull * headings[i].cos() + wave * angle.cos()
    total.velocity.y -= pull * headings[i].sin() + wave * angle.sin()
    total.spin -= 8.0 * pull * (headings[i] - angle).sin() / 52.0
  }

  total
}

// The plate slides faster than its foot turns, so no point is about to stick.
test "a plate on any patchwork is slowed and turned as a plain model says" (
  surfaces: [Surface; 24],
  heading: Heading,
  spin: Spin,
) {
  motion = Motion { velocity: polar(280.0, F64(heading).to_radians()), spin: F64(spin) / 20.0 }
  expected = plain_acceleration(motion.velocity.x, motion.velocity.y, motion.spin, surfaces)
  found = (rub(motion, patchwork(surfaces), tick) - motion) / tick
  expect found.velocity.distance_to(expected.velocity) < 1.5
  expect found.spin.is_near(expected.spin, 0.15)
}

test "ground that gathers speed gently carries a plate, and ground that's snatched leaves it" {
  var carried = Motion {}
  for step in 1..=240 {
    velocity = xy(F64(step) * 0.25, 0.0)
    carried = rub(carried, standing_on(_ => Ground { surface: :towel, velocity }), tick)
  }

  expect carried.velocity.x.is_near(60.0, 0.01)

  snatched = standing_on(_ => Ground { surface: :towel, velocity: xy(800.0, 0.0) })
  expect rub(Motion {}, snatched, tick).velocity.x.is_near(0.34 * 981.0 * tick, 0.001)
}
