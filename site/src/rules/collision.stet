// Plates that hit each other, a pot or the raised back edge. Rims rub as they touch, so spin passes
// from one plate to another and bends a rebound. Each function returns how fast the two closed.
import ./motion { Motion, energy_limits_motion, inertia, kick, most_energy }
import ./plate { Plate, radius }
import ./vector { Vector, xy }

part proofs/collision

const bounciness = 0.55
const rim_friction = 0.2

// How readily a rim gives way to a push along it, compared with a push straight at the center.
const sideways_give = 1.0 + radius * radius / inertia

// A pot is too heavy for a plate to move.
pub data Pot { center: Vector, radius: F64 }

// Whether a hit left a plate with no more energy, but for rounding.
pub spec fn has_gained_nothing(after: Plate, before: Plate) -> Bool {
  if before.motion.energy() <= 2.0 * most_energy {
    after.motion.energy() <= before.motion.energy() + 2e-5
  }
}

pub fn hit_back_edge(edit plate: Plate) -> F64 {
  claim has_gained_nothing(plate, old plate)

  hit_fixture(edit plate, xy(0.0, -1.0), radius - plate.center.y)
}

pub fn hit_pot(edit plate: Plate, pot: Pot) -> F64 {
  claim if 0.0 <= pot.radius <= 1000.0 { has_gained_nothing(plate, old plate) }

  gap = pot.center - plate.center
  if gap.length() >= radius + pot.radius { return 0.0 }
  hit_fixture(edit plate, gap.direction(), radius + pot.radius - gap.length())
}

pub fn hit_plate(edit plate: Plate, edit other: Plate) -> F64 {
  // Energy may pass from one plate to the other, but none is made.
  spec is_proved = old plate.motion.energy() <= 2.0 * most_energy
    and old other.motion.energy() <= 2.0 * most_energy
  claim if is_proved {
    plate.motion.energy() + other.motion.energy()
      <= old plate.motion.energy() + old other.motion.energy() + 4e-5
  }

  proof if is_proved {
    energy_limits_motion(plate.motion)
    energy_limits_motion(other.motion)
  }

  gap = other.center - plate.center
  overlap = 2.0 * radius - gap.length()
  if overlap <= 0.0 { return 0.0 }

  toward = if gap.is_zero() { xy(1.0, 0.0) } else { gap.direction() }
  plate.center -= toward * (overlap / 2.0)
  other.center += toward * (overlap / 2.0)
  closing = plate.motion.at(toward * radius) - other.motion.at(toward * -radius)
  impulse = rebound(closing, toward) / 2.0
  proof if is_proved { pair_loses_energy(plate.motion, other.motion, toward) }
  plate.motion += kick(impulse, toward * radius)
  other.motion -= kick(impulse, toward * -radius)
  max(closing.dot(toward), 0.0)
}

fn hit_fixture(edit plate: Plate, toward: Vector, overlap: F64) -> F64 {
  claim if overlap <= 0.0 or is_direction(toward) { has_gained_nothing(plate, old plate) }

  proof if plate.motion.energy() <= 2.0 * most_energy { energy_limits_motion(plate.motion) }
  if overlap <= 0.0 { return 0.0 }

  proof if is_direction(toward) and plate.motion.energy() <= 2.0 * most_energy {
    one_loses_energy(plate.motion, toward)
  }

  plate.center -= toward * overlap
  closing = plate.motion.at(toward * radius)
  plate.motion += kick(rebound(closing, toward), toward * radius)
  max(closing.dot(toward), 0.0)
}

// The impulse on a rim that meets something immovable at this velocity.
fn rebound(closing: Vector, toward: Vector) -> Vector {
  push = (1.0 + bounciness) * max(closing.dot(toward), 0.0)
  along = toward.quarter_turn()
  scrape = (closing.dot(along) / sideways_give).clamp(-rim_friction * push, rim_friction * push)
  -(toward * push + along * scrape)
}
