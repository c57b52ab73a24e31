// The top of the counter, and all that lies flat on it.
import ./counter { worktop }
import ./friction { Contact, foot }
import ./spills { Spills }
import ./surface { Ground }
import ./towel { Towel }
import ./vector { Vector }

pub data Top { spills: Spills = Spills {}, towel: Towel? = none }

pub fn Top.is_still(self) -> Bool { @towel?.is_still() else true }

pub fn Top.has_towel_at(self, spot: Vector) -> Bool {
  // The towel is 58 cm by 36.
  claim result
    == (@towel is some(Towel { center, .. })
      and center.x - 29.0 <= spot.x <= center.x + 29.0
      and center.y - 18.0 <= spot.y <= center.y + 18.0)

  @towel?.area().has(spot) else false
}

pub fn Top.ground_at(self, spot: Vector) -> Ground {
  // Past the edge there's nothing to stand on, and least of all steel.
  proved require worktop.has(spot)

  claim (result.surface == :towel) == @has_towel_at(spot)
  claim @has_towel_at(spot) or result.surface == @spills.surface_at(spot)
  claim if @is_still() or not @has_towel_at(spot) { result.velocity.is_zero() }
  claim if @has_towel_at(spot) and @towel is some(towel) {
    identical(result.velocity, towel.velocity)
  }

  if @towel is some(towel) and towel.area().has(spot) {
    Ground { surface: :towel, velocity: towel.velocity }
  } else {
    Ground { surface: @spills.surface_at(spot) }
  }
}

// What each point of the foot stands on, for a plate whose center is here. The weight of a point
// that overhangs rests on the edge beside it.
pub fn Top.contacts_at(self, center: Vector) -> List<Contact> {
  claim result.size == foot.size
  claim every i, contact in result {
    identical(contact, Contact {
      offset: foot[i],
      ground: @ground_at(worktop.nearest(center + foot[i])),
    })
  }

  foot.map(offset => Contact { offset, ground: @ground_at(worktop.nearest(center + offset)) })
}

// A towel that's on the move mops up whatever it passes over.
pub fn Top.advance(edit self, seconds: F64) {
  if edit @towel is some(towel) and not towel.is_still() {
    towel.advance(seconds)
    @spills.wipe(towel.area(), _ => true)
  }
}
