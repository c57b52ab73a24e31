// Why each pass of the solver takes energy away, rounding and all. Begin at loses_energy.
//
// 1. Each weight is at least least_weight, since no point slips much faster than the plate's pace.
// 2. So in any motion, the plate with its weights has more energy than the plate has alone, by a
//    share that rounding can't make up. That's has_weights.
// 3. The answer keeps the plate's momentum. So the plate with its weights ends with at most the
//    mean of the plate's own energy before and after.
// 4. Those can both hold only if the plate's energy has fallen.
part of friction

// A plate's pace is the square root of its energy, or of the least energy that counts.
spec fn pace_of(motion: Motion) -> F64 { max(motion.energy().sqrt(), 0.01) }

spec fn is_within(motion: Motion, pace: F64) -> Bool {
  0.01 <= pace <= 3400.0 and motion.is_in_range() and motion.energy() <= pace * pace * (1.0 + 1e-12)
}

spec fn is_well_under(motion: Motion, pace: F64) -> Bool {
  motion.is_in_range() and motion.energy() <= pace * pace - 0.002 * pace
}

proof fn starts_within_pace(motion: Motion) {
  require motion.energy() <= 1.1 * most_energy
  claim is_within(motion, pace_of(motion))

  energy_limits_motion(motion)
}

// No point slips much faster than twice the pace, so each weighs at least this.
spec fn least_weight(pace: F64) -> F64 { 7e-5 / pace }

proof fn is_heavy_enough(
  i: Int,
  contact: Contact,
  guess: Motion,
  pace: F64,
  limit: F64,
  seconds: F64,
) {
  require 0 <= i < 24, identical(contact.offset, foot[i]), contact.ground.velocity.is_zero()
  require is_within(guess, pace),
    is_fair_drag(limit, contact.ground.surface),
    0.004 <= seconds <= 0.005

  spec weight = limit * seconds / max(contact.slip(guess).length(), least_slip)
  claim 0.0 <= least_weight(pace) <= 0.01 and least_weight(pace) <= weight <= 140.0

  foot_is_round(i)
  surface_has_ranges(contact.ground.surface)
  prove 0.04 <= limit <= 26.5
  slips_within_pace(contact, guess, pace)
  weighs(limit * seconds, max(contact.slip(guess).length(), least_slip), pace)
}

proof fn weighs(impulse: F64, slip: F64, pace: F64) {
  require 1.59e-4 <= impulse <= 0.135,
    0.01 <= pace <= 3400.0,
    0.001 <= slip <= 8000.0,
    slip <= 2.2 * pace
  claim 7e-5 / pace <= impulse / slip <= 140.0
}

proof fn slips_within_pace(contact: Contact, motion: Motion, pace: F64) {
  require is_on_foot(contact.offset), contact.ground.velocity.is_zero(), is_within(motion, pace)
  claim 0.0 <= contact.slip(motion).length() <= 2.2 * pace
}

// Twice the energy that the plate and its weights would have, if they moved like this as one.
spec fn Balance.doubled_energy(self, trial: Motion) -> F64 {
  @mass * trial.velocity.dot(trial.velocity)
    + 2.0 * trial.spin * @moment.cross(trial.velocity)
    + @inertia * trial.spin * trial.spin
}

// The same for weights of 1 at some points of the foot, whose offsets have this sum.
spec fn spread(count: F64, sum: Vector, trial: Motion) -> F64 {
  count * (trial.velocity.dot(trial.velocity) + 64.0 * trial.spin * trial.spin)
    + 2.0 * trial.spin * sum.cross(trial.velocity)
}

spec fn is_trial(motion: Motion) -> Bool {
  motion.velocity.has_parts_within(1e5) and motion.spin.abs() <= 1e4
}

spec fn Balance.outweighs(self, count: F64, sum: Vector, least: F64, trial: Motion) -> Bool {
  opaque

  @doubled_energy(trial)
    >= 2.0 * trial.energy()
      + least * spread(count, sum, trial)
      - (count + 1.0) * (1e-9 * trial.energy() + 1e-20)
}

spec fn Balance.has_ranges(self, count: F64, motion: Motion) -> Bool {
  1.0 <= @mass <= 3500.0
    and @mass <= 1.0 + 141.0 * count
    and 52.0 <= @inertia <= 230_000.0
    and @inertia <= 52.0 + 9100.0 * count
    and @moment.has_parts_within(30_000.0)
    and @moment.has_parts_within(8.1 * @mass - 8.0 + count * 1e-6)
    and @momentum == motion.velocity
    and @angular_momentum == 52.0 * motion.spin
}

// However they moved, the weights so far would add at least as much energy as the least ones would.
spec fn Balance.has_weights(self, count: Int, motion: Motion, least: F64) -> Bool {
  opaque

  0 <= count <= 24 and @has_ranges(F64(count), motion) and every trial: Motion {
    if is_trial(trial) { @outweighs(F64(count), foot_sums[count], least, trial) }
  }
}

proof fn starts_bare(motion: Motion, pace: F64) {
  require is_within(motion, pace)
  claim Balance.of(motion).has_weights(0, motion, least_weight(pace))
}

spec fn Balance.plus(self, contact: Contact, weight: F64) -> Balance {
  var sum = self
  sum.add(contact, weight)
  sum
}

proof fn adds_weight(
  balance: Balance,
  i: Int,
  contact: Contact,
  weight: F64,
  motion: Motion,
  least: F64,
) {
  require 0 <= i < 24, identical(contact.offset, foot[i]), contact.ground.velocity.is_zero()
  require motion.is_in_range(), 0.0 <= least <= 0.01, least <= weight <= 140.0
  require balance.has_weights(i, motion, least)
  claim balance.plus(contact, weight).has_weights(i + 1, motion, least)

  foot_is_round(i)
  (count, next) = (F64(i), F64(i + 1))
  keeps_ranges(balance, count, next, contact, weight, motion)
  prove every trial: Motion {
    if is_trial(trial) {
      balance.plus(contact, weight).outweighs(next, foot_sums[i + 1], least, trial)
    }
  } by {
    still_outweighs(balance, count, next, i, contact, weight, motion, least, trial)
  }
}

spec fn follows(next: F64, count: F64) -> Bool {
  0.0 <= count <= 23.0 and 1.0 <= next <= 24.0 and (next - count - 1.0).abs() <= 1e-12
}

proof fn keeps_ranges(
  balance: Balance,
  count: F64,
  next: F64,
  contact: Contact,
  weight: F64,
  motion: Motion,
) {
  require follows(next, count), is_on_foot(contact.offset), contact.ground.velocity.is_zero()
  require motion.is_in_range(), 0.0 <= weight <= 140.0, balance.has_ranges(count, motion)
  claim balance.plus(contact, weight).has_ranges(next, motion)
}

spec fn squared_slip(offset: Vector, trial: Motion) -> F64 {
  trial.at(offset).dot(trial.at(offset))
}

proof fn adds_slip(
  balance: Balance,
  count: F64,
  contact: Contact,
  weight: F64,
  motion: Motion,
  trial: Motion,
) {
  require is_on_foot(contact.offset),
    0.0 <= weight <= 140.0,
    balance.has_ranges(count, motion),
    is_trial(trial)
  claim balance.plus(contact, weight).doubled_energy(trial)
    >= balance.doubled_energy(trial)
      + weight * squared_slip(contact.offset, trial)
      - 2e-10 * trial.energy()
      - 1e-22
}

proof fn spreads(
  count: F64,
  next: F64,
  sum: Vector,
  next_sum: Vector,
  offset: Vector,
  trial: Motion,
) {
  require follows(next, count),
    is_on_foot(offset),
    is_next_sum(next_sum, sum, offset),
    is_trial(trial)
  claim spread(next, next_sum, trial)
    <= spread(count, sum, trial) + squared_slip(offset, trial) + 1e-9 * trial.energy() + 1e-22
  claim 0.0 <= squared_slip(offset, trial)
    and is_of_order(squared_slip(offset, trial), 10.0, trial.energy())
}

proof fn still_outweighs(
  balance: Balance,
  count: F64,
  next: F64,
  i: Int,
  contact: Contact,
  weight: F64,
  motion: Motion,
  least: F64,
  trial: Motion,
) {
  require 0 <= i < 24, identical(contact.offset, foot[i]), follows(next, count), is_trial(trial)
  require 0.0 <= least <= 0.01, least <= weight <= 140.0
  require balance.has_ranges(count, motion), balance.plus(contact, weight).has_ranges(next, motion)
  require balance.outweighs(count, foot_sums[i], least, trial)
  claim balance.plus(contact, weight).outweighs(next, foot_sums[i + 1], least, trial)

  foot_is_round(i)
  adds_slip(balance, count, contact, weight, motion, trial)
  spreads(count, next, foot_sums[i], foot_sums[i + 1], contact.offset, trial)
  is_moderate(balance, count, foot_sums[i], motion, trial)
  is_moderate(balance.plus(contact, weight), next, foot_sums[i + 1], motion, trial)
  adds_up(
    balance.doubled_energy(trial),
    balance.plus(contact, weight).doubled_energy(trial),
    spread(count, foot_sums[i], trial),
    spread(next, foot_sums[i + 1], trial),
    squared_slip(contact.offset, trial),
    trial.energy(),
    weight,
    least,
    count,
    next,
  )
}

spec fn is_of_order(value: F64, times: F64, energy: F64) -> Bool {
  value.abs() <= 1e17 and value.abs() <= times * energy + 1e-30
}

proof fn is_moderate(balance: Balance, count: F64, sum: Vector, motion: Motion, trial: Motion) {
  require balance.has_ranges(count, motion),
    0.0 <= count <= 24.0,
    sum.has_parts_within(70.0),
    is_trial(trial)
  claim 0.0 <= trial.energy() <= 2e10
  claim is_of_order(balance.doubled_energy(trial), 5e4, trial.energy())
  claim is_of_order(spread(count, sum, trial), 300.0, trial.energy())

  cross_is_moderate(balance.moment, 30_000.0, trial)
  cross_is_moderate(sum, 70.0, trial)
  prove 0.0 <= balance.mass * trial.velocity.dot(trial.velocity) <= 7001.0 * trial.energy() + 1e-32
  prove 0.0 <= balance.inertia * trial.spin * trial.spin <= 9000.0 * trial.energy() + 1e-32
  prove 0.0
    <= count * (trial.velocity.dot(trial.velocity) + 64.0 * trial.spin * trial.spin)
    <= 60.0 * trial.energy() + 1e-32
}

proof fn cross_is_moderate(arm: Vector, limit: F64, trial: Motion) {
  require 1.0 <= limit <= 30_000.0, arm.has_parts_within(limit), is_trial(trial)
  claim (2.0 * trial.spin * arm.cross(trial.velocity)).abs() <= limit * trial.energy() + 1e-32

  (x, y, spin) = (trial.velocity.x.abs(), trial.velocity.y.abs(), trial.spin.abs())
  prove (x - 7.0 * spin) * (x - 7.0 * spin) >= 0.0 and (y - 7.0 * spin) * (y - 7.0 * spin) >= 0.0
  prove (trial.spin * trial.velocity.x).abs() <= 0.2 * trial.energy() + 1e-40
  prove (trial.spin * trial.velocity.y).abs() <= 0.2 * trial.energy() + 1e-40
  prove (arm.x * (trial.spin * trial.velocity.y)).abs() <= 0.21 * limit * trial.energy() + 1e-34
  prove (arm.y * (trial.spin * trial.velocity.x)).abs() <= 0.21 * limit * trial.energy() + 1e-34
}

proof fn adds_up(
  before: F64,
  after: F64,
  spread_before: F64,
  spread_after: F64,
  slip: F64,
  energy: F64,
  weight: F64,
  least: F64,
  count: F64,
  next: F64,
) {
  require follows(next, count), 0.0 <= least <= 0.01, least <= weight <= 140.0
  require 0.0 <= energy <= 2e10, 0.0 <= slip, is_of_order(slip, 10.0, energy)
  require is_of_order(before, 5e4, energy), is_of_order(after, 5e4, energy)
  require is_of_order(spread_before, 300.0, energy), is_of_order(spread_after, 300.0, energy)
  require before >= 2.0 * energy + least * spread_before - (count + 1.0) * (1e-9 * energy + 1e-20)
  require after >= before + weight * slip - 2e-10 * energy - 1e-22
  require spread_after <= spread_before + slip + 1e-9 * energy + 1e-22
  claim after >= 2.0 * energy + least * spread_after - (next + 1.0) * (1e-9 * energy + 1e-20)
}

proof fn loses_energy(balance: Balance, motion: Motion, pace: F64) {
  require is_within(motion, pace), balance.has_weights(24, motion, least_weight(pace))
  claim is_within(balance.motion(), pace) and is_well_under(balance.motion(), pace)

  least = least_weight(pace)
  prove 2e-8 <= least <= 0.01
  unfold balance.has_weights(24, motion, least)

  // Turning about the common center of mass takes energy, so the division is a safe one.
  center = balance.moment / balance.mass
  finds_center(balance, motion)
  pivot = Motion { velocity: -center.quarter_turn(), spin: 1.0 }
  prove is_trial(pivot)
  outweighs_all_round(balance, motion, least, pivot)
  resists_turning(balance, motion, least)

  scales_with_pace(motion, pace)
  keeps_momentum(balance, motion, pace)
  outweighs_all_round(balance, motion, least, balance.motion())
  is_at_most_halfway(balance, motion, balance.motion(), pace)
  is_moderate(balance, 24.0, foot_sums[24], motion, balance.motion())
  energy_limits_motion(motion)
  falls(motion.energy(), balance.motion().energy(), balance.doubled_energy(balance.motion()), pace)
  energy_limits_motion(balance.motion())
}

proof fn finds_center(balance: Balance, motion: Motion) {
  require balance.has_ranges(24.0, motion)
  claim (balance.moment / balance.mass).has_parts_within(8.2)
}

proof fn outweighs_all_round(balance: Balance, motion: Motion, least: F64, trial: Motion) {
  require balance.has_ranges(24.0, motion), 2e-8 <= least <= 0.01, is_trial(trial)
  require balance.outweighs(24.0, foot_sums[24], least, trial)
  claim balance.doubled_energy(trial) >= (2.0 + 46.0 * least) * trial.energy() - 1e-18

  unfold balance.outweighs(24.0, foot_sums[24], least, trial)
  is_moderate(balance, 24.0, foot_sums[24], motion, trial)
  spreads_evenly(foot_sums[24], trial)
  prove least * spread(24.0, foot_sums[24], trial) >= 47.8 * least * trial.energy() - 1e-20
  prove 1.5 * least * trial.energy() >= 2.9e-8 * trial.energy() - 1e-20
}

proof fn spreads_evenly(sum: Vector, trial: Motion) {
  require sum.has_parts_within(1e-12), is_trial(trial)
  claim spread(24.0, sum, trial) >= 47.9 * trial.energy() - 1e-20
}

spec fn Balance.resistance(self) -> F64 { @inertia - (@moment / @mass).dot(@moment) }

proof fn resists_turning(balance: Balance, motion: Motion, least: F64) {
  spec center = balance.moment / balance.mass
  spec pivot = Motion { velocity: -center.quarter_turn(), spin: 1.0 }

  require balance.has_ranges(24.0, motion), 2e-8 <= least <= 0.01, center.has_parts_within(8.2)
  require balance.doubled_energy(pivot) >= (2.0 + 46.0 * least) * pivot.energy() - 1e-18

  claim 51.0 <= balance.resistance() <= 1e6
}

spec fn is_scaled(motion: Motion, slide: F64, spin: F64) -> Bool {
  is_trial(motion) and motion.velocity.has_parts_within(slide) and motion.spin.abs() <= spin
}

proof fn scales_with_pace(motion: Motion, pace: F64) {
  require is_within(motion, pace)
  claim is_scaled(motion, 1.5 * pace, 0.2 * pace)

  prove motion.velocity.x * motion.velocity.x <= 2.1 * pace * pace
  prove motion.velocity.y * motion.velocity.y <= 2.1 * pace * pace
  prove motion.spin * motion.spin <= 0.039 * pace * pace
}

spec fn Balance.is_solvable(self, motion: Motion, pace: F64) -> Bool {
  @has_ranges(24.0, motion)
    and 0.01 <= pace <= 3400.0
    and motion.is_in_range()
    and is_scaled(motion, 1.5 * pace, 0.2 * pace)
    and (@moment / @mass).has_parts_within(8.2)
    and 51.0 <= @resistance() <= 1e6
}

// The answer has the plate's own momentum, of both kinds.
proof fn keeps_momentum(balance: Balance, motion: Motion, pace: F64) {
  require balance.is_solvable(motion, pace)

  spec after = balance.motion()
  claim is_scaled(after, 8.0 * pace, 0.7 * pace)
  claim (balance.slide_of(after) - motion.velocity).has_parts_within(1e-10 * pace)
  claim (balance.turn_of(after) - 52.0 * motion.spin).abs() <= 5e-9 * pace

  center = balance.moment / balance.mass
  prove (balance.angular_momentum - center.cross(balance.momentum)).abs() <= 35.1 * pace
  prove after.spin.abs() <= 0.7 * pace
  prove after.spin.abs() <= 2400.0
  prove after.velocity.has_parts_within(8.0 * pace)
  prove balance.momentum.has_parts_within(6400.0) and balance.momentum.has_parts_within(1.5 * pace)
  prove balance.angular_momentum.abs() <= 5e4 and balance.angular_momentum.abs() <= 10.5 * pace
  divides_back(
    balance.angular_momentum - center.cross(balance.momentum),
    balance.resistance(),
    pace,
  )
  keeps_slide(balance, after.spin, pace)
  keeps_turn(balance, after.spin, pace)
}

proof fn divides_back(top: F64, bottom: F64, pace: F64) {
  require 0.01 <= pace <= 3400.0, top.abs() <= 2e5, top.abs() <= 35.1 * pace, 51.0 <= bottom <= 1e6
  claim (top / bottom * bottom - top).abs() <= 1e-12 * pace
}

spec fn Balance.can_turn_at(self, spin: F64, pace: F64) -> Bool {
  1.0 <= @mass <= 3500.0
    and 52.0 <= @inertia <= 230_000.0
    and @moment.has_parts_within(30_000.0)
    and 0.01 <= pace <= 3400.0
    and spin.abs() <= 2400.0
    and spin.abs() <= 0.7 * pace
    and @momentum.has_parts_within(6400.0)
    and @momentum.has_parts_within(1.5 * pace)
    and @angular_momentum.abs() <= 5e4
    and @angular_momentum.abs() <= 10.5 * pace
}

spec fn Balance.turning_at(self, spin: F64) -> Motion {
  Motion { velocity: @momentum / @mass - (@moment / @mass).quarter_turn() * spin, spin }
}

proof fn keeps_slide(balance: Balance, spin: F64, pace: F64) {
  require balance.can_turn_at(spin, pace)
  claim (balance.slide_of(balance.turning_at(spin)) - balance.momentum).has_parts_within(
    1e-10 * pace
  )

  multiplies_back(balance.momentum.x, balance.moment.y, balance.mass, spin, pace)
  multiplies_back(balance.momentum.y, balance.moment.x, balance.mass, spin, pace)
}

proof fn multiplies_back(momentum: F64, moment: F64, mass: F64, spin: F64, pace: F64) {
  require 0.01 <= pace <= 3400.0, 1.0 <= mass <= 3500.0, moment.abs() <= 3e4
  require momentum.abs() <= 6400.0,
    spin.abs() <= 2400.0,
    momentum.abs() <= 1.5 * pace,
    spin.abs() <= 0.7 * pace
  claim ((momentum / mass - moment / mass * spin) * mass + moment * spin - momentum).abs()
    <= 1e-10 * pace
  claim ((momentum / mass - -(moment / mass) * spin) * mass + -moment * spin - momentum).abs()
    <= 1e-10 * pace
}

proof fn moves_moment(momentum: F64, moment: F64, center: F64, mass: F64, spin: F64, pace: F64) {
  require 0.01 <= pace <= 3400.0, 1.0 <= mass <= 3500.0, moment.abs() <= 3e4
  require momentum.abs() <= 6400.0,
    spin.abs() <= 2400.0,
    momentum.abs() <= 1.5 * pace,
    spin.abs() <= 0.7 * pace
  require (moment / mass).abs() <= 8.2, center.abs() <= 8.2
  claim (
    moment * (momentum / mass - center * spin) - moment / mass * momentum + center * moment * spin
  ).abs() <= 5e-10 * pace
}

proof fn keeps_turn(balance: Balance, spin: F64, pace: F64) {
  spec center = balance.moment / balance.mass

  require balance.can_turn_at(spin, pace), center.has_parts_within(8.2)
  require (
    spin * balance.resistance() - (balance.angular_momentum - center.cross(balance.momentum))
  ).abs() <= 1e-12 * pace

  claim (balance.turn_of(balance.turning_at(spin)) - balance.angular_momentum).abs() <= 5e-9 * pace

  (moment, momentum, velocity) =
    (balance.moment, balance.momentum, balance.turning_at(spin).velocity)
  moves_moment(momentum.y, moment.x, center.x, balance.mass, spin, pace)
  moves_moment(momentum.x, moment.y, -center.y, balance.mass, spin, pace)
  prove velocity.has_parts_within(3e4) and velocity.has_parts_within(8.0 * pace)
  gathers_turn(
    moment, center, momentum, velocity, balance.inertia, balance.angular_momentum, spin, pace,
  )
}

proof fn gathers_turn(
  moment: Vector,
  center: Vector,
  momentum: Vector,
  velocity: Vector,
  total: F64,
  turn: F64,
  spin: F64,
  pace: F64,
) {
  require 0.01 <= pace <= 3400.0,
    52.0 <= total <= 230_000.0,
    moment.has_parts_within(3e4),
    center.has_parts_within(8.2)
  require momentum.has_parts_within(6400.0),
    velocity.has_parts_within(3e4),
    turn.abs() <= 5e4,
    spin.abs() <= 2400.0
  require momentum.has_parts_within(1.5 * pace),
    velocity.has_parts_within(8.0 * pace),
    turn.abs() <= 10.5 * pace,
    spin.abs() <= 0.7 * pace
  require (moment.x * velocity.y - center.x * momentum.y + center.x * moment.x * spin).abs()
    <= 5e-10 * pace
  require (moment.y * velocity.x - center.y * momentum.x + -center.y * moment.y * spin).abs()
    <= 5e-10 * pace
  require (spin * (total - center.dot(moment)) - (turn - center.cross(momentum))).abs()
    <= 1e-12 * pace
  claim (moment.cross(velocity) + total * spin - turn).abs() <= 5e-9 * pace
}

// So the energy of the joined mass is at most halfway between the plate's own before and after.
proof fn is_at_most_halfway(balance: Balance, motion: Motion, after: Motion, pace: F64) {
  require balance.has_ranges(24.0, motion), 0.01 <= pace <= 3400.0
  require is_scaled(motion, 1.5 * pace, 0.2 * pace), is_scaled(after, 8.0 * pace, 0.7 * pace)
  require (balance.slide_of(after) - motion.velocity).has_parts_within(1e-10 * pace)
  require (balance.turn_of(after) - 52.0 * motion.spin).abs() <= 5e-9 * pace
  claim balance.doubled_energy(after)
    <= (1.0 + 1e-12) * (motion.energy() + after.energy()) + 2e-8 * pace * pace

  (slide, turn) = (balance.slide_of(after), balance.turn_of(after))
  prove balance.doubled_energy(after)
    <= slide.dot(after.velocity) + turn * after.spin + 5e-9 * pace * pace
  prove balance.doubled_energy(after).abs() <= 1e17
  product_is_at_most_halfway(slide.x, motion.velocity.x, after.velocity.x, pace)
  product_is_at_most_halfway(slide.y, motion.velocity.y, after.velocity.y, pace)
  turn_is_at_most_halfway(turn, motion.spin, after.spin, pace)
  halves_add_up(balance.doubled_energy(after), slide, turn, motion, after, pace)
}

proof fn product_is_at_most_halfway(near: F64, before: F64, after: F64, pace: F64) {
  require 0.01 <= pace <= 3400.0, near.abs() <= 1e12, before.abs() <= 1e5, after.abs() <= 1e5
  require before.abs() <= 1.5 * pace,
    after.abs() <= 8.0 * pace,
    (near - before).abs() <= 1e-10 * pace
  claim near * after <= (before * before + after * after) / 2.0 + 1e-9 * pace * pace
  claim (near * after).abs() <= 13.0 * pace * pace

  prove (before - after) * (before - after) >= 0.0
}

proof fn turn_is_at_most_halfway(turn: F64, before: F64, after: F64, pace: F64) {
  require 0.01 <= pace <= 3400.0, turn.abs() <= 1e12, before.abs() <= 1e4, after.abs() <= 1e4
  require before.abs() <= 0.2 * pace,
    after.abs() <= 0.7 * pace,
    (turn - 52.0 * before).abs() <= 5e-9 * pace
  claim turn * after <= 26.0 * (before * before + after * after) + 5e-9 * pace * pace
  claim (turn * after).abs() <= 13.0 * pace * pace

  prove (before - after) * (before - after) >= 0.0
}

proof fn halves_add_up(
  doubled: F64,
  slide: Vector,
  turn: F64,
  before: Motion,
  after: Motion,
  pace: F64,
) {
  spec from = before.velocity
  spec to = after.velocity

  require 0.01 <= pace <= 3400.0,
    doubled.abs() <= 1e17,
    slide.has_parts_within(1e12),
    turn.abs() <= 1e12,
    is_trial(before),
    is_trial(after)
  require doubled <= slide.dot(to) + turn * after.spin + 5e-9 * pace * pace
  require slide.x * to.x <= (from.x * from.x + to.x * to.x) / 2.0 + 1e-9 * pace * pace
  require slide.y * to.y <= (from.y * from.y + to.y * to.y) / 2.0 + 1e-9 * pace * pace
  require turn * after.spin
    <= 26.0 * (before.spin * before.spin + after.spin * after.spin) + 5e-9 * pace * pace
  require (slide.x * to.x).abs() <= 13.0 * pace * pace,
    (slide.y * to.y).abs() <= 13.0 * pace * pace,
    (turn * after.spin).abs() <= 13.0 * pace * pace

  claim doubled <= (1.0 + 1e-12) * (before.energy() + after.energy()) + 2e-8 * pace * pace

  (x, y) = ((from.x * from.x + to.x * to.x) / 2.0, (from.y * from.y + to.y * to.y) / 2.0)
  spin = 26.0 * (before.spin * before.spin + after.spin * after.spin)
  prove x + y + spin <= (1.0 + 1e-13) * (before.energy() + after.energy()) + 1e-20
  sums_parts(
    doubled,
    slide.x * to.x,
    slide.y * to.y,
    turn * after.spin,
    x,
    y,
    spin,
    before.energy() + after.energy(),
    pace,
  )
}

proof fn sums_parts(
  doubled: F64,
  a: F64,
  b: F64,
  c: F64,
  x: F64,
  y: F64,
  spin: F64,
  both: F64,
  pace: F64,
) {
  require 0.01 <= pace <= 3400.0,
    doubled.abs() <= 1e17,
    a.abs() <= 1e18,
    b.abs() <= 1e18,
    c.abs() <= 1e18
  require 0.0 <= x <= 1e11, 0.0 <= y <= 1e11, 0.0 <= spin <= 1e11, 0.0 <= both <= 1e11
  require a.abs() <= 13.0 * pace * pace,
    b.abs() <= 13.0 * pace * pace,
    c.abs() <= 13.0 * pace * pace
  require a <= x + 1e-9 * pace * pace, b <= y + 1e-9 * pace * pace, c <= spin + 5e-9 * pace * pace
  require doubled <= a + b + c + 5e-9 * pace * pace, x + y + spin <= (1.0 + 1e-13) * both + 1e-20
  claim doubled <= (1.0 + 1e-12) * both + 2e-8 * pace * pace
}

spec fn Balance.slide_of(self, trial: Motion) -> Vector {
  trial.velocity * @mass + @moment.quarter_turn() * trial.spin
}

spec fn Balance.turn_of(self, trial: Motion) -> F64 {
  @moment.cross(trial.velocity) + @inertia * trial.spin
}

proof fn falls(before: F64, after: F64, doubled: F64, pace: F64) {
  require 0.01 <= pace <= 3400.0, 0.0 <= before <= 2e7, before <= pace * pace * (1.0 + 1e-12)
  require 0.0 <= after <= 2e10, doubled.abs() <= 1e17
  require doubled >= (2.0 + 46.0 * least_weight(pace)) * after - 1e-18
  require doubled <= (1.0 + 1e-12) * (before + after) + 2e-8 * pace * pace
  claim after <= pace * pace - 0.002 * pace and after <= pace * pace

  least = least_weight(pace)
  prove (1.0 + 45.0 * least) * after <= (1.0 + 3e-8) * pace * pace
}

proof fn both_steps_slow(motion: Motion, plowed: Motion, rubbed: Motion) {
  require motion.energy() <= most_energy, plowed.energy() <= motion.energy() + 1e-6
  require is_well_under(rubbed, pace_of(plowed))
  claim motion.energy() >= 0.0
  claim rubbed.energy() < least_energy
    or rubbed.energy() <= motion.energy() - 0.001 * motion.energy().sqrt()
  claim rubbed.energy() < least_energy or rubbed.energy() <= motion.energy()

  energy_limits_motion(motion)
  prove plowed.energy() <= 1.1 * most_energy
  energy_limits_motion(plowed)
  prove 0.0 <= rubbed.energy() <= 1e8
  outruns_rounding(motion.energy(), plowed.energy(), rubbed.energy(), pace_of(plowed))
}

proof fn outruns_rounding(before: F64, plowed: F64, after: F64, pace: F64) {
  require 0.0 <= before <= most_energy,
    0.0 <= plowed <= 1.1e7,
    plowed <= before + 1e-6,
    0.0 <= after <= 1e8
  require identical(pace, max(plowed.sqrt(), 0.01)), after <= pace * pace - 0.002 * pace
  claim after < least_energy or (after <= before - 0.001 * before.sqrt() and after <= before)

  if plowed.sqrt() > 0.01 {
    (root, goal) = (before.sqrt(), before - 0.001 * before.sqrt())
    prove pace >= 0.75 * root or pace * pace <= 0.6 * before
    prove 0.001 * root <= 0.11 * before
  }
}
