// Why a hit takes energy away. An impulse adds its work against the closing velocity, and the
// energy that it would give a still plate. For a rebound, the first is negative and outweighs the
// second.
part of collision

spec fn is_direction(toward: Vector) -> Bool {
  toward.has_parts_within(1.001) and (toward.is_zero() or (toward.dot(toward) - 1.0).abs() <= 1e-14)
}

spec fn is_lossy(impulse: Vector, closing: Vector, offset: Vector) -> Bool {
  impulse.has_parts_within(2e5)
    and impulse.dot(closing) + kick(impulse, offset).energy() <= 1e-6 - 0.1 * impulse.dot(impulse)
}

proof fn rebound_is_lossy(closing: Vector, toward: Vector) {
  require closing.has_parts_within(4e4), is_direction(toward)
  claim is_lossy(rebound(closing, toward), closing, toward * radius)

  (straight, across) = (closing.dot(toward), closing.dot(toward.quarter_turn()))
  push = (1.0 + bounciness) * max(straight, 0.0)
  scrape = (across / sideways_give).clamp(-rim_friction * push, rim_friction * push)
  prove 0.0 <= push <= 1.3e5 and scrape.abs() <= 3e4
  prove push * straight >= 0.64 * push * push - 1e-9 by { cases straight > 0.0 }
  scrape_opposes(scrape, across)
  if not toward.is_zero() { parts_are_lossy(closing, toward, push, scrape) }
}

proof fn scrape_opposes(scrape: F64, across: F64) {
  require across.abs() <= 9e4, scrape.abs() <= 3e4
  require 0.0 <= scrape <= across / sideways_give or across / sideways_give <= scrape <= 0.0
  claim scrape * across >= 3.3 * scrape * scrape - 1e-9
}

proof fn parts_are_lossy(closing: Vector, toward: Vector, push: F64, scrape: F64) {
  spec along = toward.quarter_turn()

  require closing.has_parts_within(4e4),
    toward.has_parts_within(1.001),
    (toward.dot(toward) - 1.0).abs() <= 1e-14
  require 0.0 <= push <= 1.3e5, scrape.abs() <= 3e4
  require push * closing.dot(toward) >= 0.64 * push * push - 1e-9
  require scrape * closing.dot(along) >= 3.3 * scrape * scrape - 1e-9

  claim is_lossy(-(toward * push + along * scrape), closing, toward * radius)

  impulse = -(toward * push + along * scrape)
  size = push * push + scrape * scrape
  prove impulse.has_parts_within(2e5)
  prove impulse.dot(impulse) <= 1.001 * size + 1e-9
  prove impulse.dot(closing)
    <= -(push * closing.dot(toward) + scrape * closing.dot(along))
      + 1e-9 * (push + scrape.abs())
      + 1e-9
  prove impulse.dot(closing) <= -0.639 * push * push - 3.29 * scrape * scrape + 1e-7
  twist = (toward * radius).cross(impulse)
  prove (twist + 11.0 * scrape).abs() <= 1e-7

  prove kick(impulse, toward * radius).energy()
    <= 0.501 * push * push + 1.7 * scrape * scrape + 1e-7
}

proof fn kick_adds_energy(motion: Motion, impulse: Vector, offset: Vector) {
  require motion.is_in_range(), impulse.has_parts_within(2e5), offset.has_parts_within(11.1)

  spec work = impulse.dot(motion.at(offset))
  spec own = kick(impulse, offset).energy()
  spec rounding = 2e-6 + 1e-3 * impulse.dot(impulse)
  claim (motion + kick(impulse, offset)).energy() <= motion.energy() + work + own + rounding
  claim (motion - kick(impulse, offset)).energy() <= motion.energy() - work + own + rounding
}

proof fn one_loses_energy(motion: Motion, toward: Vector) {
  require motion.is_in_range(), is_direction(toward)

  spec impulse = rebound(motion.at(toward * radius), toward)
  claim (motion + kick(impulse, toward * radius)).energy() <= motion.energy() + 2e-5

  rebound_is_lossy(motion.at(toward * radius), toward)
  takes_the_loss(motion, impulse, toward * radius)
}

proof fn takes_the_loss(motion: Motion, impulse: Vector, offset: Vector) {
  require motion.is_in_range(),
    offset.has_parts_within(11.1),
    is_lossy(impulse, motion.at(offset), offset)
  claim (motion + kick(impulse, offset)).energy() <= motion.energy() + 2e-5
}

proof fn pair_loses_energy(first: Motion, second: Motion, toward: Vector) {
  require first.is_in_range(), second.is_in_range(), is_direction(toward)

  spec closing = first.at(toward * radius) - second.at(toward * -radius)
  spec half = rebound(closing, toward) / 2.0
  claim (first + kick(half, toward * radius)).energy()
      + (second - kick(half, toward * -radius)).energy()
    <= first.energy() + second.energy() + 4e-5

  rebound_is_lossy(closing, toward)
  shares_the_loss(first, second, toward, rebound(closing, toward))
}

proof fn shares_the_loss(first: Motion, second: Motion, toward: Vector, impulse: Vector) {
  require first.is_in_range(), second.is_in_range(), toward.has_parts_within(1.001)

  spec closing = first.at(toward * radius) - second.at(toward * -radius)
  spec half = impulse / 2.0

  require is_lossy(impulse, closing, toward * radius)

  claim (first + kick(half, toward * radius)).energy()
      + (second - kick(half, toward * -radius)).energy()
    <= first.energy() + second.energy() + 4e-5

  kick_adds_energy(first, half, toward * radius)
  kick_adds_energy(second, half, toward * -radius)
}
