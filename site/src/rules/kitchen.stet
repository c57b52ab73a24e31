// The whole scene, and one step of its time. shelf.stet has Add plate and Take away, and
// energy.stet has the terms that the claims about energy use.
import ./collision { Pot, has_gained_nothing, hit_back_edge, hit_plate, hit_pot }
import ./counter { worktop }
import ./dish { Dish }
import ./friction { has_slowed }
import ./food { Morsel, crowding }
import ./motion { Motion, energy_limits_motion, most_energy }
import ./plate { Plate }
import ./sauce { Dab }
import ./top { Top }
import ./vector { Vector }

part energy
part shelf
part proofs/kitchen

// Every step is this many seconds, so that a throw goes the same way at any frame rate.
pub const tick = 1.0 / 240.0

// The shelf has no more than this, and the proof about energy counts on it.
pub const most_plates = 12

// Plates that close more slowly than this touch in silence.
const quietest_clink = 8.0

pub type Noise = clink(speed: F64) | smash

// The plates are listed from the oldest, and one keeps its place when it breaks. Its serial is how
// many were added before it, which names it even when its place changes.
pub type Kitchen {
  pub top: Top,
  pub readonly pots: List<Pot>,
  pub readonly plates: List<Plate> = [],
  pub readonly dishes: List<Dish> = [],
  pub readonly serials: List<Int> = [],
  pub readonly morsels: List<Morsel> = [],
  pub readonly sauce: List<Dab> = [],
  pub readonly plates_added: Int = 0,
  breakages: Int = 0,
}
  // Food that's said to be on a plate is on one that exists, and is whole.
  claim every morsel in @morsels { morsel.place.is_supported_by(@plates) }
  // Each dab of sauce belongs to a plate, and each plate has its dish.
  claim every dab in @sauce { 0 <= dab.plate < @plates.size }
  claim @dishes.size == @plates.size
  // Each plate has a serial, which no other has had or will have.
  claim @serials.size == @plates.size and @plates_added >= 0
  claim every later, serial in @serials {
    serial < @plates_added and every earlier in 0..later { @serials[earlier] < serial }
  }

pub fn Kitchen.new(take top: Top = Top {}, take pots: List<Pot> = []) -> Kitchen {
  Kitchen { top, pots }
}

pub fn Kitchen.add_plate(edit self, dish: Dish, center: Vector) {
  claim @morsels.size >= old @morsels.size
  claim every i, morsel in old @morsels { identical(@morsels[i], morsel) }

  index = @plates.size
  @plates.push(Plate { center })
  @dishes.push(dish)
  @serials.push(@plates_added)
  @plates_added += 1
  @morsels.append(dish.solids().map(((kind, spot)) => Morsel(kind, index, spot)))
  @sauce.append(dish.sauce().map(((spot, radius)) => Dab(index, spot, radius)))
}

pub fn Kitchen.skim(edit self, index: Int, motion: Motion) { @plates[index].skim(motion) }
pub fn Kitchen.grab(edit self, index: Int, spot: Vector) { @plates[index].grab(spot) }
pub fn Kitchen.lead_to(edit self, index: Int, goal: Vector) { @plates[index].lead_to(goal) }
pub fn Kitchen.let_go(edit self, index: Int) { @plates[index].let_go() }

// Solid food is too light to change a plate's path, so a forecast can leave it out.
pub fn Kitchen.without_solids(self) -> Kitchen { Kitchen { ..self, morsels: [] } }

pub fn Kitchen.plate_at(self, spot: Vector) -> Int? {
  @plates.find_where(plate => plate.covers(spot))
}

pub fn Kitchen.are_plates_at_rest(self) -> Bool {
  @top.is_still() and @plates.all(plate => plate.is_at_rest())
}

pub fn Kitchen.is_at_rest(self) -> Bool {
  @are_plates_at_rest()
    and @morsels.all(morsel => morsel.is_at_rest())
    and @sauce.all(dab => dab.is_at_rest())
}

// Takes a frame's worth of steps, and none once all is at rest. A plate that has stopped in a jam
// still shifts a little at each step, so where it ended up would depend on the frame rate.
pub fn Kitchen.run(edit self, steps: Int) -> List<Noise> {
  var noises = List<Noise>()
  for _ in 0..steps {
    if @is_at_rest() { break }
    noises.append(@step())
  }

  noises
}

// Moves everything on by one tick, and returns what was heard.
pub fn Kitchen.step(edit self) -> List<Noise> {
  // No pea is made, lost or turned into something else.
  claim @morsels.size == old @morsels.size
  claim every i, morsel in @morsels { morsel.food == old @morsels[i].food }

  // A plate that's whole is on the counter, and no food comes back from the floor.
  claim every plate in @plates { plate.is_broken() or worktop.has(plate.center) }
  claim every i, morsel in old @morsels { @morsels[i].keeps_to_the_floor(morsel) }

  // Food stays just where it was on its plate, unless this step's jolt was more than its grip.
  claim every i, morsel in old @morsels {
    if morsel.is_held_by(@plates) { identical(@morsels[i].place, morsel.place) }
  }

  // So does sauce.
  claim @sauce.size == old @sauce.size and @plates.size == old @plates.size
  claim every i, dab in old @sauce {
    if dab.is_held_by(@plates[dab.plate]) { identical(@sauce[i], dab) }
  }

  // Neither holds on through a greater jolt.
  claim every i, morsel in old @morsels {
    if morsel.is_shaken_by(@plates) { not @morsels[i].is_holding() }
  }

  claim every i, dab in old @sauce {
    if dab.is_shaken_by(@plates[dab.plate]) { @sauce[i].perch.slip is not none }
  }

  // What's slipping takes hold again only once it has stopped or stalled.
  claim every i, morsel in old @morsels { @morsels[i].keeps_stall_rule(morsel, @plates, tick) }
  claim every i, dab in old @sauce { @sauce[i].keeps_stall_rule(dab, @plates[dab.plate], tick) }

  // The jolt comes from the change that there really was in the plate's motion.
  claim every i, after in @plates {
    after.is_broken() or identical(after.lurch, (after.motion - old @plates[i].motion) / tick)
  }

  // Left to themselves on a still counter, the plates gain no energy from friction, hits and falls
  // together. The allowance for rounding is under a millionth of a joule.
  claim if is_coasting(old @plates, old @top) and are_ordinary(@pots) {
    has_at_most(@plates, total_energy(old @plates) + step_allowance)
  }

  @top.advance(tick)
  noises = move_plates(edit @plates, edit @top, @pots) + drop_plates(edit @plates, edit @breakages)
  move_food(edit @morsels, @plates, @pots, @top)
  move_sauce(edit @sauce, @plates, edit @top)
  noises
}

fn move_plates(edit plates: [Plate], edit top: Top, pots: [Pot]) -> List<Noise> {
  spec is_proved = is_coasting(old plates, old top) and are_ordinary(pots)
  claim if is_proved {
    has_at_most(plates, total_energy(old plates) + step_allowance)
  }

  before = plates.map(plate => plate.motion)
  for edit plate in plates {
    invariant if is_proved {
      is_coasting(plates, top) and total_energy(plates) <= total_energy(old plates)
    }

    if plate.is_broken() { continue }
    spec entered = plate
    plate.feel_forces(top, tick)
    plate.travel(edit top, tick)
    proof if is_proved { counts_no_more(plate, entered) }
  }

  hardest = collide(edit plates, pots)

  // Recording the lurches changes no energy, but the proof has to be told so.
  spec collided = total_energy(plates)
  for i, motion in before {
    invariant total_energy(plates) == collided

    plates[i].lurch = (plates[i].motion - motion) / tick
  }

  if hardest > quietest_clink { [:clink(hardest)] } else { [] }
}

// Returns the speed of the hardest hit. The proof has to allow for rounding one hit at a time, so
// it numbers the hits of each plate's turn, and compares the plates before and after each.
fn collide(edit plates: [Plate], pots: [Pot]) -> F64 {
  spec start = total_energy(old plates)
  spec is_proved = plates.size <= most_plates
    and are_ordinary(pots)
    and has_at_most(old plates, start)
    and start <= most_counted
  claim if is_proved { has_at_most(plates, start + step_allowance) }

  var hardest = 0.0
  for i in 0..plates.size {
    invariant if is_proved { has_at_most(plates, start + allowance(i, 0)) }

    if plates[i].is_broken() { continue }
    for j in i + 1..plates.size {
      invariant if is_proved { has_at_most(plates, start + allowance(i, j)) }

      if plates[j].is_broken() { continue }
      spec before = plates
      hardest = max(hardest, hit_plate(edit plates[..j][i], edit plates[j]))
      proof if is_proved { counts_pair(plates, before, i, j, start + allowance(i, j)) }
    }

    for k, pot in pots {
      invariant if is_proved { has_at_most(plates, start + allowance(i, most_plates + k)) }

      spec before = plates
      hardest = max(hardest, hit_pot(edit plates[i], pot))
      proof if is_proved {
        counts_one(plates, before, i, start + allowance(i, most_plates + k))
      }
    }

    spec before = plates
    hardest = max(hardest, hit_back_edge(edit plates[i]))
    proof if is_proved {
      counts_one(plates, before, i, start + allowance(i, most_plates + most_pots))
    }
  }

  hardest
}

fn drop_plates(edit plates: [Plate], edit breakages: Int) -> List<Noise> {
  claim total_energy(plates) <= total_energy(old plates)
  claim every i, plate in plates {
    plate.motion.energy() == 0.0 or identical(plate, old plates[i])
  }

  claim every plate in plates { plate.is_broken() or worktop.has(plate.center) }

  var noises = List<Noise>()
  for edit plate in plates {
    invariant total_energy(plates) <= total_energy(old plates)

    if plate.is_falling() {
      breakages += 1
      plate.smash(breakages)
      noises.push(:smash)
    }
  }

  noises
}

fn move_food(edit morsels: [Morsel], plates: [Plate], pots: [Pot], top: Top) {
  pushes = morsels.map(morsel => crowding(morsel, morsels))
  for i in 0..morsels.size { morsels[i].advance(pushes[i], plates, pots, top, tick) }
}

fn move_sauce(edit sauce: [Dab], plates: [Plate], edit top: Top) {
  // Nothing gets back onto the counter from the floor.
  spec are_all_broken = every dab in old sauce { plates[dab.plate].is_broken() }
  claim if are_all_broken { identical(top, old top) }

  for edit dab in sauce {
    if dab.creep(plates[dab.plate], tick) is some(drip) {
      top.spills.pour(:sauce, drip, drip, dab.radius + 0.5)
    }
  }
}
