// Friction, worked out all around a plate's foot. Each point of the foot is dragged against its own
// slip, by whatever lies under it. That alone ties the slide to the spin, and makes a plate swerve.
import math { tau }
import ./motion { Motion, energy_limits_motion, inertia, most_energy }
import ./surface { Ground, Surface, gravity }
import ./vector { Vector, polar }

part proofs/foot
part proofs/plowing
part proofs/solver

pub const foot_radius = 8.0
const foot_points = 24

// The points of the foot, as offsets from the plate's center.
pub const foot: List<Vector> =
  List.filled_by(foot_points, i => polar(foot_radius, tau * F64(i) / F64(foot_points)))

// A skimming plate rides nose up, with more of its weight on the trailing edge, so a spinning one
// curls as a curling stone does. The lean is larger than life, but no point of the foot ever lifts.
const lean_by_braking = 7.5
const most_lean = 0.9

// Slower than this, in centimeters a second, a point counts as stuck.
const least_slip = 0.001

// With fewer passes of the solver, a gentle push goes measurably too far.
const passes = 6

// With less energy than this, a plate on still ground has stopped.
const least_energy = 0.0001

// One point of the foot, and what it stands on.
pub data Contact { offset: Vector, ground: Ground }

pub fn Contact.slip(self, motion: Motion) -> Vector { motion.at(@offset) - @ground.velocity }

pub fn are_still(contacts: [Contact]) -> Bool {
  contacts.all(contact => contact.ground.velocity.is_zero())
}

pub spec fn are_the_foot(contacts: [Contact]) -> Bool {
  contacts.size == 24 and every i in 0..24 { identical(contacts[i].offset, foot[i]) }
}

// What the proofs about energy cover: a whole foot on still ground, for about one tick.
spec fn is_covered(contacts: [Contact], seconds: F64) -> Bool {
  are_the_foot(contacts) and are_still(contacts) and 0.004 <= seconds <= 0.005
}

// Whether a plate has stopped, or its energy's square root has fallen by a fixed step. Any run of
// such steps ends at a stop.
pub spec fn has_slowed(after: Motion, before: Motion) -> Bool {
  after.is_still() or after.energy() <= before.energy() - 0.001 * before.energy().sqrt()
}

// The plate's motion after friction has worked on it for a moment.
pub fn rub(motion: Motion, contacts: [Contact], seconds: F64) -> Motion {
  claim if are_still(contacts) { not (result.energy() > motion.energy()) }

  // Keeping the old motion wouldn't meet this, so the check below can't be hiding a bad answer.
  claim if is_covered(contacts, seconds) and motion.energy() <= most_energy {
    has_slowed(result, motion)
  }

  proof if motion.energy() <= most_energy { energy_limits_motion(motion) }
  rubbed = solve(plow(motion, contacts, seconds), contacts, seconds)
  if not are_still(contacts) { return rubbed }
  proof if is_covered(contacts, seconds) and motion.energy() <= most_energy {
    both_steps_slow(motion, plow(motion, contacts, seconds), rubbed)
  }

  if rubbed.energy() < least_energy and motion.energy() >= 0.0 { return Motion {} }

  // This only matters for a speed or a step that the proof doesn't cover.
  if rubbed.energy() <= motion.energy() { rubbed } else { motion }
}

// How each point of the foot is being pulled just now, as an acceleration of the whole plate.
pub fn pulls(motion: Motion, contacts: [Contact]) -> List<Vector> {
  limits = drags(motion, contacts)
  List.filled_by(contacts.size, i => {
    slip = contacts[i].slip(motion)
    bow_wave(contacts[i], motion) / F64(contacts.size) - slip.limited_to(1.0) * limits[i]
  })
}

// A puddle piles up against the leading half of the foot, and pushes straight back on it. When only
// one side is in the puddle, that shoulders the plate toward the other.
fn bow_wave(contact: Contact, motion: Motion) -> Vector {
  outward = contact.offset / foot_radius
  outward * -(contact.ground.surface.plowing * max(contact.slip(motion).dot(outward), 0.0))
}

fn plow(motion: Motion, contacts: [Contact], seconds: F64) -> Motion {
  spec is_proved = is_covered(contacts, seconds) and motion.is_in_range()
  claim if is_proved { result.energy() <= motion.energy() + 1e-6 }

  var push = Vector {}
  spec var strongest = 0.0
  for i, contact in contacts {
    // The push so far opposes the slide, by at least as much as its strongest wave does.
    invariant if is_proved { opposes(push, motion.velocity, strongest, F64(i)) }

    proof if is_proved { adds_wave(push, strongest, i, contact, motion) }
    spec strongest = max(strongest, wave_strength(contact, motion))
    push += bow_wave(contact, motion)
  }

  proof if is_proved { waves_slow(push, strongest, motion, seconds) }
  Motion { ..motion, velocity: motion.velocity + push * (seconds / F64(contacts.size)) }
}

// How hard each point of the foot can drag on the plate, as an acceleration.
fn drags(motion: Motion, contacts: [Contact]) -> List<F64> {
  // Each point has its own surface's friction, under a tenth to twice its share of the weight.
  spec is_proved = are_the_foot(contacts)
    and motion.is_in_range()
    and every contact in contacts { contact.ground.velocity.has_parts_within(1e4) }
  claim result.size == contacts.size
  claim if is_proved {
    every i in 0..24 { is_fair_drag(result[i], contacts[i].ground.surface) }
  }

  share = 1.0 / F64(contacts.size)
  var braking = Vector {}
  for i, contact in contacts {
    invariant if is_proved { braking.has_parts_within(F64(i)) }

    proof if is_proved { brakes_a_little(braking, i, contact, motion) }
    braking += contact.slip(motion).direction() * (contact.ground.surface.friction * share)
  }

  lean = (braking * lean_by_braking).limited_to(most_lean)
  proof if is_proved { all_bear_fair_loads(contacts, lean) }
  contacts.map(contact => drag(contact, share, lean))
}

fn drag(contact: Contact, share: F64, lean: Vector) -> F64 {
  load = share * (1.0 - lean.dot(contact.offset) / foot_radius)
  contact.ground.surface.friction * gravity * load
}

spec fn is_fair_drag(pull: F64, surface: Surface) -> Bool {
  even = surface.friction * 981.0 / 24.0
  0.099 * even <= pull <= 1.901 * even
}

// Friction has to oppose the slip at the end of the step, or it would overshoot and throw a slow
// plate backward. That slip isn't known yet, so each pass improves on the last one's guess.
fn solve(motion: Motion, contacts: [Contact], seconds: F64) -> Motion {
  spec is_proved = is_covered(contacts, seconds) and motion.energy() <= 1.1 * most_energy
  claim if is_proved { is_well_under(result, pace_of(motion)) }

  proof if is_proved { starts_within_pace(motion) }
  limits = drags(motion, contacts)
  var guess = motion
  for pass in 0..passes {
    invariant if is_proved { is_within(guess, pace_of(motion)) }
    invariant if is_proved and pass > 0 { is_well_under(guess, pace_of(motion)) }

    guess = improved(guess, motion, contacts, limits, seconds)
  }

  guess
}

fn improved(
  guess: Motion,
  motion: Motion,
  contacts: [Contact],
  limits: [F64],
  seconds: F64,
) -> Motion {
  spec pace = pace_of(motion)
  spec is_proved = is_covered(contacts, seconds)
    and is_within(motion, pace)
    and is_within(guess, pace)
    and limits.size == 24
    and every i in 0..24 { is_fair_drag(limits[i], contacts[i].ground.surface) }
  claim if is_proved { is_within(result, pace) and is_well_under(result, pace) }

  var balance = Balance.of(motion)
  proof if is_proved { starts_bare(motion, pace) }
  for i, contact in contacts {
    invariant if is_proved { balance.has_weights(i, motion, least_weight(pace)) }

    weight = limits[i] * seconds / max(contact.slip(guess).length(), least_slip)
    proof if is_proved {
      is_heavy_enough(i, contact, guess, pace, limits[i], seconds)
      adds_weight(balance, i, contact, weight, motion, least_weight(pace))
    }

    balance.add(contact, weight)
  }

  proof if is_proved { loses_energy(balance, motion, pace) }
  balance.motion()
}

// Dragging on a point is like sticking a small weight to it that was moving with the ground. These
// are the totals for the plate and all such weights, which then move as one. Momentum is kept, as
// in any collision where things stick, so energy can only be lost.
type Balance { mass: F64, moment: Vector, inertia: F64, momentum: Vector, angular_momentum: F64 }

fn Balance.of(motion: Motion) -> Balance {
  Balance {
    mass: 1.0,
    moment: Vector {},
    inertia,
    momentum: motion.velocity,
    angular_momentum: inertia * motion.spin,
  }
}

fn Balance.add(edit self, contact: Contact, weight: F64) {
  @mass += weight
  @moment += contact.offset * weight
  @inertia += contact.offset.dot(contact.offset) * weight
  @momentum += contact.ground.velocity * weight
  @angular_momentum += contact.offset.cross(contact.ground.velocity) * weight
}

fn Balance.motion(self) -> Motion {
  center = @moment / @mass
  spin = (@angular_momentum - center.cross(@momentum)) / (@inertia - center.dot(@moment))
  Motion { velocity: @momentum / @mass - center.quarter_turn() * spin, spin }
}
