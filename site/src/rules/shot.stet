// A skim as the cook chooses it, and where it would go.
import math { tau }
import ./kitchen { Kitchen }
import ./motion { Motion }
import ./plate { Plate }
import ./vector { Vector, polar }

// Clockwise from straight down the counter.
pub type Degrees = Int where -180 <= it <= 180
pub type Percent = Int where 0 <= it <= 100

// In tenths of a turn a second, clockwise.
pub type Spin = Int where -25 <= it <= 25

const full_speed = 280.0

// Pulling back this far gives full strength. A pull that's shorter than the slack is no shot.
pub const full_pull = 36.0
const slack = 2.5

pub data Shot { aim: Degrees, strength: Percent, spin: Spin }

pub fn Shot.direction(self) -> Vector { polar(1.0, F64(@aim).to_radians()) }

pub fn Shot.motion(self) -> Motion {
  Motion {
    velocity: @direction() * (full_speed * F64(@strength) / 100.0),
    spin: tau * F64(@spin) / 10.0,
  }
}

// The shot for a pointer that has been pulled back by this much. The spin stays as it was.
pub fn Shot.pulled(self, pull: Vector) -> Shot? {
  if pull.length() < slack { return none }
  Shot {
    aim: (-pull).angle().to_degrees().round().to_int_clamped(-180, 180),
    strength: (pull.length() / full_pull * 100.0).round().to_int_clamped(0, 100),
    spin: @spin,
  }
}

// The path has a point for every this many steps, so its points bunch up as the plate slows.
const steps_between_points = 8
const most_steps = 3600

// `distances` has how far the plate's center has gone by each point of the path, and `distance` how
// far it goes before it finally stops or falls.
pub data Forecast { path: List<Vector>, distances: List<F64>, distance: F64, end: Plate }

// The part of the path that may be shown where the landing is hidden. Two fifths of the time can be
// the whole of the way, since it runs on until every plate has stopped.
pub fn Forecast.opening(self) -> [Vector] {
  before_last_quarter = @distances.count(so_far => so_far < 0.75 * @distance)
  @path[..min(@path.size * 2 / 5, before_last_quarter)]
}

// Plays the shot out in a copy of the kitchen.
pub fn forecast(kitchen: Kitchen, index: Int, shot: Shot) -> Forecast {
  var trial = kitchen.without_solids(), path = List<Vector>()
  var distances = List<F64>(), distance = 0.0
  trial.skim(index, shot.motion())
  for step in 0..most_steps {
    if trial.plates[index].is_broken() or trial.are_plates_at_rest() { break }
    from = copy trial.plates[index].center
    if step % steps_between_points == 0 {
      path.push(from)
      distances.push(distance)
    }

    _ = trial.step()

    // A fall moves the center out to where the shards land, which is no part of the path.
    if not trial.plates[index].is_broken() {
      distance += from.distance_to(trial.plates[index].center)
    }
  }

  Forecast { path, distances, distance, end: trial.plates[index] }
}
