import ./vector { Vector }

// A plate's moment of inertia for each unit of its mass, in square centimeters.
pub const inertia = 52.0

// How a plate slides and spins. The spin is in radians a second.
pub data Motion { velocity: Vector = Vector {}, spin: F64 = 0.0 }
pub Motion is vector

// The energy of the slide and the spin together, for each unit of mass.
pub fn Motion.energy(self) -> F64 { (@velocity.dot(@velocity) + inertia * @spin * @spin) / 2.0 }

// The proofs about energy cover plates with up to this much, which is a slide of 44 m/s. The
// hardest skim has about a two-hundredth of it.
pub const most_energy = 1e7

pub spec fn Motion.is_in_range(self) -> Bool {
  @velocity.has_parts_within(6400.0) and @spin.abs() <= 900.0
}

pub proof fn energy_limits_motion(motion: Motion) {
  require motion.energy() <= 2.0 * most_energy
  claim motion.is_in_range() and motion.energy() >= 0.0

  (slide, turn) = (motion.velocity.dot(motion.velocity), inertia * motion.spin * motion.spin)
  prove slide + turn <= 4.01e7
  prove slide >= 0.0 and turn >= 0.0
  prove slide <= 4.01e7 and turn <= 4.01e7
  prove motion.velocity.has_parts_within(6400.0)
  prove motion.spin.abs() <= 900.0
}

pub fn Motion.is_still(self) -> Bool { @velocity.is_zero() and @spin == 0.0 }

// The velocity of the part of the plate that's at this offset from its center.
pub fn Motion.at(self, offset: Vector) -> Vector { @velocity + offset.quarter_turn() * @spin }

// The change that an impulse makes when it lands at this offset from the center.
pub fn kick(impulse: Vector, offset: Vector) -> Motion {
  Motion { velocity: impulse, spin: offset.cross(impulse) / inertia }
}

expect Motion { velocity: Vector { x: 3.0, y: 4.0 }, spin: 2.0 }.energy() == 116.5
expect Motion { spin: 2.0 }.at(Vector { x: 5.0 }) == Vector { y: 10.0 }
