// What the kitchen's claims about energy mean, and how their allowance for rounding adds up. None
// of this runs. The allowances are written out, so that a change to the physics can't widen them.
//
// Friction and falls never raise a plate's count of energy, so the whole allowance is for hits. In
// `collide` each plate has a turn, in which it meets the later plates, the pots and the back edge.
part of kitchen

// Energy is counted in whole millionths of the unit that `Motion.energy` has, so that adding it up
// rounds nothing. The allowances are in the same unit.
spec fn counted(energy: F64) -> Int { (energy * 1e6).to_int_clamped(0, 1_000_000_000_000_000) }

// The claims cover this many pots, and as much energy in all as one plate with `most_energy` has.
const most_pots = 4
const most_counted = 10_000_000_000_000

// collision.stet proves that rounding adds at most 40 to a hit. Counting adds a few more.
const hit_allowance = 60

// A turn has room for 20 hits. It needs 17: one for each of 12 plates and 4 pots, and the edge.
const turn_allowance = 1200

// A step has 12 turns, which need 14,400. For plates of 0.6 kg, 15,000 is 0.9 millionths of a
// joule.
const step_allowance = 15_000

// The allowance after this many whole turns, and this many hits of the next.
spec fn allowance(turns: Int, hits: Int) -> Int { turn_allowance * turns + hit_allowance * hits }

spec fn counted_energy(plate: Plate) -> Int { counted(plate.motion.energy()) }

spec fn total_energy(plates: [Plate]) -> Int { plates.sum(plate => counted_energy(plate)) }

// The second part rules out an energy that isn't a number, which would count as nothing.
spec fn has_at_most(plates: [Plate], total: Int) -> Bool {
  total_energy(plates) <= total
    and every plate in plates { plate.motion.energy() <= 2.0 * most_energy }
}

// No hand is on any plate, and the towel is still.
spec fn is_coasting(plates: [Plate], top: Top) -> Bool {
  top.is_still()
    and plates.size <= most_plates
    and total_energy(plates) <= most_counted
    and every plate in plates { plate.hand is :off and plate.motion.energy() <= most_energy }
}

spec fn are_ordinary(pots: [Pot]) -> Bool {
  pots.size <= most_pots and every pot in pots { 0.0 <= pot.radius <= 1000.0 }
}
