// Friction, worked out all around a plate's foot. Each point of the foot is dragged against its own
// slip, by whatever lies under it. That alone ties the slide to the spin, and makes a plate swerve.
import math { tau }
import ./motion { Motion, inertia }
import ./surface { Ground, gravity }
import ./vector { Vector, polar }

pub const foot_radius = 8.0
const foot_points = 24

// The points of the foot, as offsets from the plate's center.
pub const foot: List<Vector> =
  List.filled_by(foot_points, i => polar(foot_radius, tau * F64(i) / F64(foot_points)))

// A skimming plate rides nose up, with more of its weight on the trailing edge, so a spinning one
// curls as a curling stone does. The lean is larger than life, but no point of the foot ever lifts.
const lean_by_braking = 7.5
const most_lean = 0.9

// Slower than this, in centimeters a second, a point counts as stuck.
const least_slip = 0.001

// With fewer passes of the solver, a gentle push goes measurably too far.
const passes = 6

// With less energy than this, a plate on still ground has stopped.
const least_energy = 0.0001

// One point of the foot, and what it stands on.
pub data Contact { offset: Vector, ground: Ground }

pub fn Contact.slip(self, motion: Motion) -> Vector { motion.at(@offset) - @ground.velocity }

pub fn are_still(contacts: [Contact]) -> Bool {
  contacts.all(contact => contact.ground.velocity.is_zero())
}

// The plate's motion after friction has worked on it for a moment.
pub fn rub(motion: Motion, contacts: [Contact], seconds: F64) -> Motion {
  claim if are_still(contacts) { not (result.energy() > motion.energy()) }

  rubbed = solve(plow(motion, contacts, seconds), contacts, seconds)
  if not are_still(contacts) { return rubbed }
  if rubbed.energy() < least_energy and motion.energy() >= 0.0 { return Motion {} }

  // In exact arithmetic both steps only take energy away. This keeps that true under rounding.
  if rubbed.energy() <= motion.energy() { rubbed } else { motion }
}

// How each point of the foot is being pulled just now, as an acceleration of the whole plate.
pub fn pulls(motion: Motion, contacts: [Contact]) -> List<Vector> {
  limits = drags(motion, contacts)
  List.filled_by(contacts.size, i => {
    slip = contacts[i].slip(motion)
    bow_wave(contacts[i], motion) / F64(contacts.size) - slip.limited_to(1.0) * limits[i]
  })
}

// A puddle piles up against the leading half of the foot, and pushes straight back on it. When only
// one side is in the puddle, that shoulders the plate toward the other.
fn bow_wave(contact: Contact, motion: Motion) -> Vector {
  outward = contact.offset / foot_radius
  outward * -(contact.ground.surface.plowing * max(contact.slip(motion).dot(outward), 0.0))
}

fn plow(motion: Motion, contacts: [Contact], seconds: F64) -> Motion {
  var push = Vector {}
  for contact in contacts { push += bow_wave(contact, motion) }
  Motion { ..motion, velocity: motion.velocity + push * (seconds / F64(contacts.size)) }
}

// How hard each point of the foot can drag on the plate, as an acceleration.
fn drags(motion: Motion, contacts: [Contact]) -> List<F64> {
  share = 1.0 / F64(contacts.size)
  var braking = Vector {}
  for contact in contacts {
    braking += contact.slip(motion).direction() * (contact.ground.surface.friction * share)
  }

  lean = (braking * lean_by_braking).limited_to(most_lean)
  contacts.map(contact => {
    load = share * (1.0 - lean.dot(contact.offset) / foot_radius)
    contact.ground.surface.friction * gravity * load
  })
}

// Friction has to oppose the slip at the end of the step, or it would overshoot and throw a slow
// plate backward. That slip isn't known yet, so each pass improves on the last one's guess.
fn solve(motion: Motion, contacts: [Contact], seconds: F64) -> Motion {
  limits = drags(motion, contacts)
  var guess = motion
  for _ in 0..passes {
    var balance = Balance.of(motion)
    for i, contact in contacts {
      balance.add(contact, limits[i] * seconds / max(contact.slip(guess).length(), least_slip))
    }

    guess = balance.motion()
  }

  guess
}

// Dragging on a point is like sticking a small weight to it that was moving with the ground. These
// are the totals for the plate and all such weights, which then move as one. Momentum is kept, as
// in any collision where things stick, so energy can only be lost.
type Balance { mass: F64, moment: Vector, inertia: F64, momentum: Vector, angular_momentum: F64 }

fn Balance.of(motion: Motion) -> Balance {
  Balance {
    mass: 1.0,
    moment: Vector {},
    inertia,
    momentum: motion.velocity,
    angular_momentum: inertia * motion.spin,
  }
}

fn Balance.add(edit self, contact: Contact, weight: F64) {
  @mass += weight
  @moment += contact.offset * weight
  @inertia += contact.offset.dot(contact.offset) * weight
  @momentum += contact.ground.velocity * weight
  @angular_momentum += contact.offset.cross(contact.ground.velocity) * weight
}

fn Balance.motion(self) -> Motion {
  center = @moment / @mass
  spin = (@angular_momentum - center.cross(@momentum)) / (@inertia - center.dot(@moment))
  Motion { velocity: @momentum / @mass - center.quarter_turn() * spin, spin }
}
