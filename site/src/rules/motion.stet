import ./vector { Vector }

// A plate's moment of inertia for each unit of its mass, in square centimeters.
pub const inertia = 52.0

// How a plate slides and spins. The spin is in radians a second.
pub data Motion { velocity: Vector = Vector {}, spin: F64 = 0.0 }
pub Motion is vector

// The energy of the slide and the spin together, for each unit of mass.
pub fn Motion.energy(self) -> F64 { (@velocity.dot(@velocity) + inertia * @spin * @spin) / 2.0 }

pub fn Motion.is_still(self) -> Bool { @velocity.is_zero() and @spin == 0.0 }

// The velocity of the part of the plate that's at this offset from its center.
pub fn Motion.at(self, offset: Vector) -> Vector { @velocity + offset.quarter_turn() * @spin }

// The change that an impulse makes when it lands at this offset from the center.
pub fn kick(impulse: Vector, offset: Vector) -> Motion {
  Motion { velocity: impulse, spin: offset.cross(impulse) / inertia }
}

expect Motion { velocity: Vector { x: 3.0, y: 4.0 }, spin: 2.0 }.energy() == 116.5
expect Motion { spin: 2.0 }.at(Vector { x: 5.0 }) == Vector { y: 10.0 }
