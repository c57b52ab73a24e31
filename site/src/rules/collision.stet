// Plates that hit each other, a pot or the raised back edge. Rims rub as they touch, so spin passes
// from one plate to another and bends a rebound. Each function returns how fast the two closed.
import ./motion { Motion, inertia, kick }
import ./plate { Plate, radius }
import ./vector { Vector, xy }

const bounciness = 0.55
const rim_friction = 0.2

// How readily a rim gives way to a push along it, compared with a push straight at the center.
const sideways_give = 1.0 + radius * radius / inertia

// A pot is too heavy for a plate to move.
pub data Pot { center: Vector, radius: F64 }

pub fn hit_back_edge(edit plate: Plate) -> F64 {
  hit_fixture(edit plate, xy(0.0, -1.0), radius - plate.center.y)
}

pub fn hit_pot(edit plate: Plate, pot: Pot) -> F64 {
  gap = pot.center - plate.center
  hit_fixture(edit plate, gap.direction(), radius + pot.radius - gap.length())
}

pub fn hit_plate(edit plate: Plate, edit other: Plate) -> F64 {
  gap = other.center - plate.center
  overlap = 2.0 * radius - gap.length()
  if overlap <= 0.0 { return 0.0 }

  toward = if gap.is_zero() { xy(1.0, 0.0) } else { gap.direction() }
  plate.center -= toward * (overlap / 2.0)
  other.center += toward * (overlap / 2.0)
  closing = plate.motion.at(toward * radius) - other.motion.at(toward * -radius)
  impulse = rebound(closing, toward) / 2.0
  plate.motion += kick(impulse, toward * radius)
  other.motion -= kick(impulse, toward * -radius)
  max(closing.dot(toward), 0.0)
}

fn hit_fixture(edit plate: Plate, toward: Vector, overlap: F64) -> F64 {
  if overlap <= 0.0 { return 0.0 }

  plate.center -= toward * overlap
  closing = plate.motion.at(toward * radius)
  plate.motion += kick(rebound(closing, toward), toward * radius)
  max(closing.dot(toward), 0.0)
}

// The impulse on a rim that meets something immovable at this velocity.
fn rebound(closing: Vector, toward: Vector) -> Vector {
  push = (1.0 + bounciness) * max(closing.dot(toward), 0.0)
  along = toward.quarter_turn()
  scrape = (closing.dot(along) / sideways_give).clamp(-rim_friction * push, rim_friction * push)
  -(toward * push + along * scrape)
}
