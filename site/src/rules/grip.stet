// How anything that's on a plate holds on, and how it slips when it can't.
import ./plate { Plate }
import ./vector { Vector }

// Once something is slipping, it drags with only this much of its grip.
const slipping_share = 0.8

// Where something sits on a plate, and its velocity over the plate if it's slipping. Both are as
// seen by someone who turns with the plate.
pub data Perch { spot: Vector, slip: Vector? = none }

// What else acts on something once it's slipping. `drag` is the share of its speed that it loses
// in a second. At `stall_speed` or less, its grip can take hold again.
pub data Surroundings { push: Vector = Vector {}, drag: F64, stall_speed: F64 = 0.0 }

// The plate's jolt at a spot is that spot's acceleration: from the slide changing, from the spin
// changing, and from being swung round in a circle.
pub fn jolt(plate: Plate, spot: Vector) -> Vector {
  plate.lurch.velocity.turned(-plate.angle)
    + spot.quarter_turn() * plate.lurch.spin
    - spot * (plate.motion.spin * plate.motion.spin)
}

pub fn Perch.holds(self, plate: Plate, grip: F64) -> Bool {
  @slip is none and not (jolt(plate, @spot).length() > grip)
}

// `grip` is the largest jolt that it can bear.
pub fn Perch.ride(edit self, plate: Plate, grip: F64, around: Surroundings, seconds: F64) {
  claim if old @slip is none {
    if jolt(plate, old @spot).length() > grip {
      @slip is not none
    } else {
      identical(self, old self)
    }
  }

  if @holds(plate, grip) { return }

  jolted = jolt(plate, @spot)
  pull = around.push - jolted

  // The plate turns under whatever is crossing it, which bends its path. That's the Coriolis
  // effect.
  coasting = (@slip else Vector {}).turned(-2.0 * plate.motion.spin * seconds)
  free = (coasting + pull * seconds) / (1.0 + around.drag * seconds)
  slip = free - free.limited_to(grip * slipping_share * seconds / (1.0 + around.drag * seconds))
  @spot += slip * seconds
  has_stalled = slip.length() <= around.stall_speed
  has_settled = has_stalled and jolted.length() <= grip and pull.length() <= grip
  @slip = if has_settled { none } else { slip }
}
