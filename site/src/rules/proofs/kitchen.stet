// Adding up the plates' energy, as one or two of them change.
part of kitchen

// A round number above `most_counted` with a whole step's allowance.
const most_with_allowance = 11_000_000_000_000

proof fn counts_closely(plate: Plate) {
  require plate.motion.energy() <= 2.0 * most_energy
  claim 0.0 <= plate.motion.energy()
  claim (F64(counted_energy(plate)) - plate.motion.energy() * 1e6).abs() <= 1.1
}

proof fn counts_no_more(after: Plate, before: Plate) {
  require before.motion.energy() <= most_energy, has_slowed(after.motion, before.motion)
  claim after.motion.energy() <= most_energy and counted_energy(after) <= counted_energy(before)

  energy_limits_motion(before.motion)
  if not after.motion.is_still() { is_no_more(after.motion.energy(), before.motion.energy()) }
  prove after.motion.energy() <= before.motion.energy()
  energy_limits_motion(after.motion)
  prove after.motion.energy() * 1e6 <= before.motion.energy() * 1e6
}

proof fn counts_one(after: [Plate], before: [Plate], i: Int, total: Int) {
  require 0 <= i < before.size,
    after.size == before.size,
    total <= most_with_allowance,
    has_at_most(before, total)
  require every k in 0..before.size { k == i or identical(after[k], before[k]) }
  require has_gained_nothing(after[i], before[i])
  claim has_at_most(after, total + hit_allowance)

  counts_closely(before[i])
  prove counted_energy(before[i]) <= total
  counts_closely(after[i])
  counts_nearly(after[i].motion.energy(), 0.0, before[i].motion.energy(), 0.0)
  prove counted_energy(after[i]) <= counted_energy(before[i]) + hit_allowance
  differs_at(after, before, i, i)
}

proof fn counts_pair(after: [Plate], before: [Plate], i: Int, j: Int, total: Int) {
  require 0 <= i < j < before.size,
    after.size == before.size,
    total <= most_with_allowance,
    has_at_most(before, total)
  require every k in 0..before.size { k == i or k == j or identical(after[k], before[k]) }
  require after[i].motion.energy() + after[j].motion.energy()
    <= before[i].motion.energy() + before[j].motion.energy() + 4e-5
  claim has_at_most(after, total + hit_allowance)

  differs_at(after, before, i, j)
  shares_count(after[i], after[j], before[i], before[j])
}

proof fn shares_count(first: Plate, second: Plate, old_first: Plate, old_second: Plate) {
  require old_first.motion.energy() <= 2.0 * most_energy,
    old_second.motion.energy() <= 2.0 * most_energy
  require counted_energy(old_first) + counted_energy(old_second) <= most_with_allowance
  require first.motion.energy() + second.motion.energy()
    <= old_first.motion.energy() + old_second.motion.energy() + 4e-5
  claim first.motion.energy() <= 2.0 * most_energy and second.motion.energy() <= 2.0 * most_energy
  claim counted_energy(first) + counted_energy(second)
    <= counted_energy(old_first) + counted_energy(old_second) + hit_allowance

  counts_closely(old_first)
  counts_closely(old_second)
  prove old_first.motion.energy() + old_second.motion.energy() <= 1.2e7
  prove first.motion.energy() + second.motion.energy() <= 1.3e7
  prove first.motion.energy() >= 0.0 and second.motion.energy() >= 0.0
  counts_closely(first)
  counts_closely(second)
  counts_nearly(
    first.motion.energy(),
    second.motion.energy(),
    old_first.motion.energy(),
    old_second.motion.energy(),
  )
}

proof fn is_no_more(after: F64, before: F64) {
  require 0.0 <= before <= most_energy, after <= before - 0.001 * before.sqrt()
  claim after <= before
}

proof fn counts_nearly(first: F64, second: F64, old_first: F64, old_second: F64) {
  require 0.0 <= first <= 2e7,
    0.0 <= second <= 2e7,
    0.0 <= old_first <= 2e7,
    0.0 <= old_second <= 2e7
  require first + second <= old_first + old_second + 4e-5
  claim counted(first) + counted(second) <= counted(old_first) + counted(old_second) + hit_allowance
}

// Two lists that are the same but for two places, which may be one.
proof fn differs_at(after: [Plate], before: [Plate], i: Int, j: Int) {
  require 0 <= i <= j, after.size == before.size
  require every k in 0..before.size { k == i or k == j or identical(after[k], before[k]) }
  claim total_energy(after) - count_at(after, i, j) == total_energy(before) - count_at(before, i, j)
  claim count_at(before, i, j) <= total_energy(before)

  if before.size > 0 {
    differs_at(after[..after.size - 1], before[..before.size - 1], i, j)
  }
}

spec fn count_at(plates: [Plate], i: Int, j: Int) -> Int {
  (if 0 <= i < plates.size { counted_energy(plates[i]) } else { 0 })
    + (if 0 <= j < plates.size and j != i { counted_energy(plates[j]) } else { 0 })
}
