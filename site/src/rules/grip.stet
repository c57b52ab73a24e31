// How anything that's on a plate holds on, and how it slips when it can't.
import ./plate { Plate }
import ./vector { Vector }

part proofs/grip

// Once something is slipping, it drags with only this much of its grip.
const slipping_share = 0.8

// Where something sits on a plate, and its velocity over the plate if it's slipping. Both are as
// seen by someone who turns with the plate.
pub data Perch { spot: Vector, slip: Vector? = none }

// What else acts on something once it's slipping. `drag` is the share of its speed that it loses
// in a second. At `stall_speed` or less, its grip can take hold again.
pub data Surroundings { push: Vector = Vector {}, drag: F64, stall_speed: F64 = 0.0 }

// The plate's jolt at a spot is that spot's acceleration: from the slide changing, from the spin
// changing, and from being swung round in a circle.
pub fn jolt(plate: Plate, spot: Vector) -> Vector {
  claim identical(result, acceleration_at(plate, spot))

  plate.lurch.velocity.turned(-plate.angle)
    + spot.quarter_turn() * plate.lurch.spin
    - spot * (plate.motion.spin * plate.motion.spin)
}

// The jolt as the claims state it. It's written out along the plate's own axes, and shares no
// helper with `jolt`, so that a slip in one can't change both.
pub spec fn acceleration_at(plate: Plate, spot: Vector) -> Vector {
  (cos, sin) = ((-plate.angle).cos(), (-plate.angle).sin())
  (slide, twist, spin) = (plate.lurch.velocity, plate.lurch.spin, plate.motion.spin)
  Vector {
    x: (slide.x * cos + -slide.y * sin) + -spot.y * twist - spot.x * (spin * spin),
    y: (slide.y * cos + slide.x * sin) + spot.x * twist - spot.y * (spin * spin),
  }
}

pub spec fn size_of(vector: Vector) -> F64 { (vector.x * vector.x + vector.y * vector.y).sqrt() }

pub spec fn Perch.is_overpowered(self, plate: Plate, grip: F64) -> Bool {
  size_of(acceleration_at(plate, @spot)) > grip
}

// Whether the grip is enough for the jolt, both by itself and with a push from the surroundings.
pub spec fn Perch.can_be_borne(self, plate: Plate, grip: F64, push: Vector) -> Bool {
  jolted = acceleration_at(plate, @spot)
  size_of(jolted) <= grip and size_of(push - jolted) <= grip
}

// Whether it got here at no more than this speed, but for rounding. This says nothing of a spot
// that's far off any plate, a speed over 10 m/s or a step over a second.
pub spec fn Perch.has_crept_from(self, before: Perch, speed: F64, seconds: F64) -> Bool {
  opaque

  if size_of(before.spot) <= 100.0 and 0.0 <= speed <= 1000.0 and 0.0 <= seconds <= 1.0 {
    size_of(@spot - before.spot) <= speed * seconds + 1e-9
  }
}

// Whatever the formula, a plate that's still, or that glides evenly with no spin, shakes nothing.
pub proof fn a_steady_plate_has_no_jolt(plate: Plate, perch: Perch, grip: F64) {
  require plate.lurch.is_still(), plate.motion.spin == 0.0, grip >= 0.0
  claim not perch.is_overpowered(plate, grip)
}

pub fn Perch.holds(self, plate: Plate, grip: F64) -> Bool {
  @slip is none and not (jolt(plate, @spot).length() > grip)
}

// `grip` is the largest jolt that it can bear.
pub fn Perch.ride(edit self, plate: Plate, grip: F64, around: Surroundings, seconds: F64) {
  claim if old @slip is none {
    if (old self).is_overpowered(plate, grip) {
      @slip is not none
    } else {
      identical(self, old self)
    }
  }

  // What's slipping takes hold again just when its grip can bear it and it's no faster than its
  // stall speed.
  spec can_be_borne = (old self).can_be_borne(plate, grip, around.push)
  claim if old @slip is not none and @slip is none {
    can_be_borne and @has_crept_from(old self, around.stall_speed, seconds)
  }

  claim if can_be_borne and @slip is some(velocity) {
    not (size_of(velocity) <= around.stall_speed)
  }

  if @holds(plate, grip) { return }

  jolted = jolt(plate, @spot)
  pull = around.push - jolted

  // The plate turns under whatever is crossing it, which bends its path. That's the Coriolis
  // effect.
  coasting = (@slip else Vector {}).turned(-2.0 * plate.motion.spin * seconds)
  free = (coasting + pull * seconds) / (1.0 + around.drag * seconds)
  slip = free - free.limited_to(grip * slipping_share * seconds / (1.0 + around.drag * seconds))
  proof creeps(self, slip, around.stall_speed, seconds)
  @spot += slip * seconds
  has_stalled = slip.length() <= around.stall_speed
  has_settled = has_stalled and jolted.length() <= grip and pull.length() <= grip
  @slip = if has_settled { none } else { slip }
}
