// Which plate is next, and how it will be skimmed.
import ../rules/shot { Degrees, Percent, Shot, Spin, forecast }
import ../rules/ticket { Ticket, on_a_break }
import ./play

const showy_shot = Shot { aim: 0, strength: 66, spin: 10 }
const plain_shot = Shot { aim: 0, strength: 45, spin: 0 }

// The serial of the plate that the player last chose.
var picked = 0
pub var next = showy_shot

live first_whole = play.world.plates.find_where(plate => not plate.is_broken())

// When the plate that was picked breaks or is taken away, the first whole one takes its place.
pub live chosen = if play.world.serials.find(@picked) is some(index)
    and not play.world.plates[index].is_broken() {
  some(index)
} else {
  @first_whole
}

pub live foreseen = if play.is_at_rest and @chosen is some(index) {
  some(forecast(play.world, index, @next))
} else {
  none
}

pub fn reset(ticket: Ticket) {
  @picked = 0
  @next = if ticket == on_a_break { showy_shot } else { plain_shot }
}

// Otherwise a plate that was added later would take the missing one's place, and the aim with it.
pub fn forget_missing_plate() {
  if not play.world.serials.has(@picked) { @picked = 0 }
}

pub fn pick(index: Int) { @picked = play.world.serials[index] }
pub fn set(choice: Shot) { @next = choice }
pub fn set_aim(aim: Degrees) { @next.aim = aim }
pub fn set_strength(strength: Percent) { @next.strength = strength }
pub fn set_spin(spin: Spin) { @next.spin = spin }

pub fn nudge(degrees: Int = 0, strength: Int = 0, spin: Int = 0) {
  @next = Shot {
    aim: (@next.aim + degrees + 179).floor_mod(360) - 179,
    strength: (@next.strength + strength).clamp(0, 100),
    spin: (@next.spin + spin).clamp(-25, 25),
  }
}

pub fn pick_next() {
  current = @chosen else return
  later = play.world.plates[current + 1..].find_where(plate => not plate.is_broken())
  pick(if later is some(skipped) { current + 1 + skipped } else { @first_whole else current })
}

pub fn skim() {
  if @chosen is some(index) { play.skim(index, @next) }
}
