// Each bow wave opposes the slide, and all of them together are too weak to reverse it.
part of friction

spec fn wave_strength(contact: Contact, motion: Motion) -> F64 {
  contact.ground.surface.plowing * max(contact.slip(motion).dot(contact.offset / foot_radius), 0.0)
}

spec fn opposes(push: Vector, velocity: Vector, strongest: F64, count: F64) -> Bool {
  opaque

  0.0 <= strongest <= 4e4
    and push.has_parts_within(1e6)
    and push.has_parts_within(count * (1.01 * strongest + 1e-6))
    and push.dot(velocity) <= count * 1e-4 - strongest * strongest / 2.5
}

proof fn adds_wave(push: Vector, strongest: F64, i: Int, contact: Contact, motion: Motion) {
  require 0 <= i < 24, identical(contact.offset, foot[i]), contact.ground.velocity.is_zero()
  require motion.is_in_range(), opposes(push, motion.velocity, strongest, F64(i))
  claim opposes(
    push + bow_wave(contact, motion),
    motion.velocity,
    max(strongest, wave_strength(contact, motion)),
    F64(i + 1),
  )

  foot_is_round(i)
  wave_opposes(contact, motion)
  sums_waves(
    push,
    bow_wave(contact, motion),
    motion.velocity,
    strongest,
    wave_strength(contact, motion),
    F64(i),
    F64(i + 1),
  )
}

proof fn wave_opposes(contact: Contact, motion: Motion) {
  require is_on_foot(contact.offset), contact.ground.velocity.is_zero(), motion.is_in_range()

  spec wave = bow_wave(contact, motion)
  spec strength = wave_strength(contact, motion)
  claim 0.0 <= strength <= 4e4 and wave.has_parts_within(4.1e4)
  claim wave.has_parts_within(1.001 * strength + 1e-9)
  claim wave.dot(motion.velocity) <= 1e-5 - strength * strength / 2.5

  surface_has_ranges(contact.ground.surface)
  outward = contact.offset / foot_radius
  closing = contact.slip(motion).dot(outward)
  prove (closing - motion.velocity.dot(outward)).abs() <= 5e-11
  prove closing.abs() <= 13000.0
  prove 0.0 <= strength <= 4e4
  prove (wave.dot(motion.velocity) + strength * closing).abs() <= 5e-6
  prove strength * strength / 2.5 <= strength * closing + 1e-6 by { cases closing > 0.0 }
}

proof fn sums_waves(
  push: Vector,
  wave: Vector,
  velocity: Vector,
  strongest: F64,
  strength: F64,
  count: F64,
  next: F64,
) {
  require 0.0 <= count <= 23.0,
    1.0 <= next <= 24.0,
    (next - count - 1.0).abs() <= 1e-12,
    velocity.has_parts_within(6400.0)
  require opposes(push, velocity, strongest, count)
  require 0.0 <= strength <= 4e4,
    wave.has_parts_within(4.1e4),
    wave.has_parts_within(1.001 * strength + 1e-9)
  require wave.dot(velocity) <= 1e-5 - strength * strength / 2.5
  claim opposes(push + wave, velocity, max(strongest, strength), next)

  unfold opposes(push, velocity, strongest, count)
  most = max(strongest, strength)
  prove 0.0 <= most <= 4e4 and strongest <= most and strength <= most
  prove count * strongest <= count * most
  prove (push + wave).has_parts_within(next * (1.01 * most + 1e-6))
  prove (push + wave).has_parts_within(1e6)
  prove (push + wave).dot(velocity) <= next * 1e-4 - most * most / 2.5 by {
    cases strongest < strength
  }
}

proof fn waves_slow(push: Vector, strongest: F64, motion: Motion, seconds: F64) {
  require motion.is_in_range(),
    0.004 <= seconds <= 0.005,
    opposes(push, motion.velocity, strongest, 24.0)
  claim Motion { ..motion, velocity: motion.velocity + push * (seconds / 24.0) }.energy()
    <= motion.energy() + 1e-6

  unfold opposes(push, motion.velocity, strongest, 24.0)
  share = seconds / 24.0
  prove 0.00016 <= share <= 0.00021
  reach = 24.0 * (1.01 * strongest + 1e-6)
  prove push.x * push.x <= reach * reach + 1e-9 and push.y * push.y <= reach * reach + 1e-9
  prove push.dot(push) <= 1200.0 * strongest * strongest + 1e-3
  prove share * push.dot(push) <= 0.26 * strongest * strongest + 1e-6
  prove push.dot(motion.velocity) + share * push.dot(push) / 2.0 <= 2.5e-3
  prove share * (push.dot(motion.velocity) + share * push.dot(push) / 2.0) <= 6e-7
}
