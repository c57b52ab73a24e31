// A plate, and how a hand and the counter move it.
import ./counter { room, worktop }
import ./friction { foot, has_slowed, rub }
import ./motion { Motion, inertia, kick, most_energy }
import ./top { Top }
import ./vector { Vector }

pub const radius = 11.0

// A skim is a steady push for this long. A sudden one would leave all of the food behind.
const shove_seconds = 0.25

// A hand closes this much of the gap to the pointer each second, within its speed and strength.
const hand_eagerness = 12.0
const hand_speed = 330.0
const hand_strength = 1500.0

// No foot is quite flat. One point in this many is a ridge, and it's those that draw streaks.
const ridge_spacing = 3

// What the cook is doing to a plate. `spot` is where it's held, as if the plate had never turned.
pub type Hand =
  | off
  | shoving(acceleration: Motion, seconds_left: F64)
  | holding(spot: Vector, goal: Vector)

pub data Plate {
  center: Vector,
  angle: F64 = 0.0,
  motion: Motion = Motion {},
  // How fast the motion changed in the latest step.
  lurch: Motion = Motion {},
  hand: Hand = :off,
  // This is 1 for the first plate to break in its kitchen, 2 for the next, and so on. A whole plate
  // has none.
  breakage: Int? = none,
}

pub fn Plate.is_broken(self) -> Bool { @breakage is not none }

pub fn Plate.broke_after(self, other: Plate) -> Bool {
  @breakage is some(mine) and other.breakage is some(theirs) and mine > theirs
}

pub fn Plate.is_at_rest(self) -> Bool { @motion.is_still() and @lurch.is_still() and @hand is :off }

pub fn Plate.can_be_skimmed(self) -> Bool { @is_at_rest() and not @is_broken() }

pub fn Plate.covers(self, spot: Vector) -> Bool {
  not @is_broken() and @center.distance_to(spot) <= radius
}

pub fn Plate.has_shards_at(self, spot: Vector) -> Bool {
  @is_broken() and @center.distance_to(spot) <= radius
}

// These convert between a spot on the plate, which turns with it, and a spot on the counter.
pub fn Plate.to_counter(self, spot: Vector) -> Vector { @center + spot.turned(@angle) }
pub fn Plate.from_counter(self, spot: Vector) -> Vector { (spot - @center).turned(-@angle) }

// Starts a push that would add this much motion, if there were no friction.
pub fn Plate.skim(edit self, motion: Motion) {
  if not @is_broken() { @hand = :shoving(motion / shove_seconds, shove_seconds) }
}

pub fn Plate.grab(edit self, spot: Vector) {
  if not @is_broken() { @hand = :holding(@from_counter(spot), spot) }
}

pub fn Plate.lead_to(edit self, goal: Vector) {
  if @hand is :holding(spot, _) { @hand = :holding(spot, goal) }
}

pub fn Plate.let_go(edit self) {
  if @hand is :holding(_, _) { @hand = :off }
}

// Lets the hand and then friction change the plate's motion.
pub fn Plate.feel_forces(edit self, top: Top, seconds: F64) {
  claim if old @hand is :off and top.is_still() { not (@motion.energy() > old @motion.energy()) }

  // On a still counter, friction slows a plate that's left to itself, until it stops.
  claim if old @hand is :off
      and top.is_still()
      and old @motion.energy() <= most_energy
      and 0.004 <= seconds <= 0.005 {
    has_slowed(@motion, old @motion)
  }

  // In the hand or not, it feels the friction of the ground that's under it now.
  spec handled = (old self).motion_after_hand(seconds)
  claim if not (handled.is_still() and top.is_still()) {
    identical(@motion, rub(handled, top.contacts_at(@center), seconds))
  }

  @feel_hand(seconds)
  if @motion.is_still() and top.is_still() { return }
  @motion = rub(@motion, top.contacts_at(@center), seconds)
}

spec fn Plate.motion_after_hand(self, seconds: F64) -> Motion {
  var handled = self
  handled.feel_hand(seconds)
  handled.motion
}

fn Plate.feel_hand(edit self, seconds: F64) {
  claim if old @hand is :off { identical(self, old self) }

  match @hand {
    :off => {}
    :shoving(acceleration, seconds_left) => {
      @motion += acceleration * min(seconds, seconds_left)
      @hand = if seconds_left > seconds {
        :shoving(acceleration, seconds_left - seconds)
      } else {
        :off
      }
    }
    :holding(spot, goal) => {
      // The pull is on the spot that's held, so a plate that's taken by its rim swings round.
      offset = spot.turned(@angle)
      wanted = ((goal - @center - offset) * hand_eagerness).limited_to(hand_speed)
      impulse = (wanted - @motion.at(offset)) / (1.0 + offset.dot(offset) / inertia)
      @motion += kick(impulse.limited_to(hand_strength * seconds), offset)
    }
  }
}

// Moves the plate on, and smears whatever its foot passes through.
pub fn Plate.travel(edit self, edit top: Top, seconds: F64) {
  if @motion.is_still() { return }
  (from, from_angle) = (copy @center, @angle)
  @center += @motion.velocity * seconds
  @angle += @motion.spin * seconds
  for i in 0..foot.size by ridge_spacing {
    offset = foot[i]
    start = from + offset.turned(from_angle)
    if not top.has_towel_at(start) { top.spills.smear(start, @to_counter(offset)) }
  }
}

// A plate tips over once its center is past the edge.
pub fn Plate.is_falling(self) -> Bool { not @is_broken() and not worktop.has(@center) }

pub fn Plate.smash(edit self, breakage: Int) {
  outward = (@center - worktop.nearest(@center)).direction()
  @center = room.inset(5.0).nearest(@center + outward * 7.0)
  @motion = Motion {}
  @lurch = Motion {}
  @hand = :off
  @breakage = breakage
}
