// Sauce on a plate. It's so thick that it only creeps, and it leaves a trail.
import ./grip { Perch, Surroundings }
import ./plate { Plate }
import ./surface { gravity }
import ./vector { Vector }

pub const sauce_grip = 0.25 * gravity
const thickness = 70.0

// A trail gains a point each time that its dab has crept this far, up to a limit.
const trail_step = 0.5
const longest_trail = 40

pub data Dab {
  plate: Int,
  perch: Perch,
  radius: F64,
  trail: List<Vector>,
  has_dripped: Bool = false,
}

pub fn Dab.new(plate: Int, spot: Vector, radius: F64) -> Dab {
  Dab { plate, perch: Perch { spot }, radius, trail: [spot] }
}

pub fn Dab.is_at_rest(self) -> Bool { @has_dripped or @perch.slip is none }

// Sauce goes with its plate when that's taken away, and the later plates move up.
pub fn Dab.without_plate(self, gone: Int) -> Dab? {
  if @plate == gone { return none }
  Dab { ..self, plate: if @plate > gone { @plate - 1 } else { @plate } }
}

pub spec fn Dab.is_held_by(self, under: Plate) -> Bool {
  @perch.slip is none and not @perch.is_overpowered(under, sauce_grip)
}

pub spec fn Dab.is_shaken_by(self, under: Plate) -> Bool {
  not @has_dripped and @perch.is_overpowered(under, sauce_grip)
}

// Sauce never stalls. It takes hold again only when it has stopped dead, and can bear the jolt.
pub spec fn Dab.keeps_stall_rule(self, before: Dab, under: Plate, seconds: F64) -> Bool {
  if before.perch.slip is not none and @perch.slip is none {
    not before.perch.is_overpowered(under, sauce_grip)
      and @perch.has_crept_from(before.perch, 0.0, seconds)
  }
}

// Returns where it dripped on the counter, if it has just gone over the rim. What runs off a broken
// plate is on the floor already.
pub fn Dab.creep(edit self, under: Plate, seconds: F64) -> Vector? {
  claim @plate == old @plate
  claim if (old self).is_held_by(under) { identical(self, old self) and result is none }
  claim if (old self).is_shaken_by(under) { @perch.slip is not none }
  claim @keeps_stall_rule(old self, under, seconds)

  // Sauce reaches the counter just once, and only from a plate that's still on it.
  claim (result is not none) == (@has_dripped and not old @has_dripped and not under.is_broken())

  if @has_dripped or @perch.holds(under, sauce_grip) { return none }

  @perch.ride(under, sauce_grip, Surroundings { drag: thickness }, seconds)
  if @trail.last() is some(last) and last.distance_to(@perch.spot) > trail_step {
    if @trail.size >= longest_trail { _ = @trail.remove(1) }
    @trail.push(@perch.spot)
  }

  if @perch.spot.length() <= plate.radius { return none }
  @has_dripped = true
  if under.is_broken() { none } else { under.to_counter(@perch.spot) }
}
