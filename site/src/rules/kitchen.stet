// The whole scene, and one step of its time.
import ./collision { Pot, hit_back_edge, hit_plate, hit_pot }
import ./plate { Plate }
import ./top { Top }

// Every step is this many seconds, so that a throw goes the same way at any frame rate.
pub const tick = 1.0 / 240.0

// Plates that close more slowly than this touch in silence.
const quietest_clink = 8.0

pub type Noise = clink(speed: F64) | smash

pub data Kitchen { top: Top, pots: List<Pot> = [], plates: List<Plate> = [] }

pub fn Kitchen.is_at_rest(self) -> Bool {
  @top.is_still() and @plates.all(plate => plate.is_at_rest())
}

// Moves everything on by one tick, and returns what was heard.
pub fn Kitchen.step(edit self) -> List<Noise> {
  @top.advance(tick)
  var noises = move_plates(edit @plates, edit @top, @pots)
  for edit plate in @plates {
    if plate.is_falling() {
      plate.smash()
      noises.push(:smash)
    }
  }

  noises
}

fn move_plates(edit plates: [Plate], edit top: Top, pots: [Pot]) -> List<Noise> {
  before = plates.map(plate => plate.motion)
  for edit plate in plates {
    if plate.is_broken { continue }
    plate.feel_forces(top, tick)
    plate.travel(edit top, tick)
  }

  hardest = collide(edit plates, pots)
  for i, motion in before { plates[i].lurch = (plates[i].motion - motion) / tick }
  if hardest > quietest_clink { [:clink(hardest)] } else { [] }
}

// Returns the speed of the hardest hit.
fn collide(edit plates: [Plate], pots: [Pot]) -> F64 {
  var hardest = 0.0
  for i in 0..plates.size {
    if plates[i].is_broken { continue }
    for j in i + 1..plates.size {
      if plates[j].is_broken { continue }
      hardest = max(hardest, hit_plate(edit plates[..j][i], edit plates[j]))
    }

    for pot in pots { hardest = max(hardest, hit_pot(edit plates[i], pot)) }
    hardest = max(hardest, hit_back_edge(edit plates[i]))
  }

  hardest
}
