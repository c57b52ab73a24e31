// Which plate is next, and how it will be skimmed.
import ../rules/orders { Order }
import ../rules/shot { Degrees, Percent, Shot, Spin, forecast }
import ./play

const showy_shot = Shot { aim: 0, strength: 66, spin: 10 }
const plain_shot = Shot { aim: 0, strength: 45, spin: 0 }

var picked = 0
pub var next = showy_shot

// When the plate that was picked breaks, the first whole one takes its place.
pub live chosen = if play.world.plates.get(@picked) is some(plate) and not plate.is_broken {
  some(@picked)
} else {
  play.world.plates.find_where(plate => not plate.is_broken)
}

pub live foreseen = if play.is_at_rest and @chosen is some(index) {
  some(forecast(play.world, index, @next))
} else {
  none
}

pub fn reset(order: Order) {
  @picked = 0
  @next = if order == :on_a_break { showy_shot } else { plain_shot }
}

pub fn pick(index: Int) { @picked = index }
pub fn set(choice: Shot) { @next = choice }
pub fn set_aim(aim: Degrees) { @next.aim = aim }
pub fn set_strength(strength: Percent) { @next.strength = strength }
pub fn set_spin(spin: Spin) { @next.spin = spin }

pub fn skim() {
  if @chosen is some(index) { play.skim(index, @next) }
}
