// Food that has left its plate, and rolls or slides on the counter or the floor.
import ./collision { Pot }
import ./counter { room, worktop }
import ./plate { Plate }
import ./surface { Ground, gravity }
import ./vector { Vector, xy }

const bounciness = 0.4
const floor_friction = 0.4

pub data Loose { spot: Vector, velocity: Vector }

// `drag` is the share of the surface's friction that this food feels, which is small if it rolls.
pub fn Loose.cross_counter(edit self, ground: Ground, drag: F64, seconds: F64) {
  claim if ground.velocity.is_zero() { is_no_faster(@velocity, old @velocity) }

  slip = @velocity - ground.velocity
  braking = ground.surface.friction * drag * gravity + ground.surface.plowing * slip.length()
  @velocity = ground.velocity + slowed(slip, braking * seconds)
  @spot += @velocity * seconds
  if @spot.y < 0.0 { @velocity.y = @velocity.y.abs() * bounciness }
}

// It bounces off the walls, and stops at the foot of the counter.
pub fn Loose.cross_floor(edit self, seconds: F64) {
  claim is_no_faster(@velocity, old @velocity)
  claim if is_floor(old @spot) { is_floor(@spot) }

  @velocity = slowed(@velocity, floor_friction * gravity * seconds)
  next = @spot + @velocity * seconds
  if is_floor(next) {
    @spot = next
  } else {
    @velocity *= if worktop.has(next) { 0.0 } else { -bounciness }
  }
}

pub fn is_floor(spot: Vector) -> Bool { room.has(spot) and not worktop.has(spot) }

pub spec fn is_no_faster(after: Vector, before: Vector) -> Bool {
  not (after.x.abs() > before.x.abs()) and not (after.y.abs() > before.y.abs())
}

// Takes this much off a speed, and never reverses it.
fn slowed(velocity: Vector, loss: F64) -> Vector {
  claim is_no_faster(result, velocity)

  kept = 1.0 - loss / velocity.length()
  velocity * (if kept > 1.0 { 1.0 } else if kept > 0.0 { kept } else { 0.0 })
}

// Food is too light to disturb a plate or a pot, and is just shoved out of its way.
pub fn Loose.dodge(edit self, size: F64, plates: [Plate], pots: [Pot]) {
  for other in plates {
    if not other.is_broken() {
      @bounce(other.center, plate.radius + size, other.motion.velocity)
    }
  }

  for pot in pots { @bounce(pot.center, pot.radius + size, Vector {}) }
}

fn Loose.bounce(edit self, center: Vector, reach: F64, velocity: Vector) {
  if @spot.distance_to(center) >= reach { return }

  away = if @spot == center { xy(0.0, 1.0) } else { (@spot - center).direction() }
  @spot = center + away * reach
  @velocity += away * ((1.0 + bounciness) * max((velocity - @velocity).dot(away), 0.0))
}
