// A written layout as a kitchen to play in, and whether it's fit to be played.
import ../collision { Pot }
import ../kitchen { Kitchen }
import ../orders { Goal, judge }
import ../spills { Spills, pour_radius }
import ../top { Top }
import ../towel { Towel }
import ../vector { Vector }
import ./layout { Layout }
import ./refusal { Refusal }
import ./thing { Kind, Thing }

pub fn set_up(layout: Layout) -> Kitchen {
  // It has no more plates or pots than the proofs about energy cover.
  claim result.plates.size == layout.things.count(thing => thing is :plate(_, _))
    and result.plates.size <= 12
  claim result.pots.size <= 4 and every pot in result.pots { pot.radius == 11.0 }

  laid_out(layout.things, poured(layout.things))
}

// Pouring is the slow part, so it's kept apart for callers that can skip it or reuse it.
pub fn poured(things: [Thing]) -> Spills {
  var spills = Spills {}
  for thing in things {
    if thing is :streak(liquid, from, to) {
      spills.pour(liquid, from.vector(), to.vector(), pour_radius)
    }
  }

  spills
}

pub fn laid_out(things: [Thing], take spills: Spills) -> Kitchen {
  towel = centers(things, :towel).first().map(center => Towel(center))
  pots = centers(things, :pot).map(center => Pot { center, radius: F64(Kind.pot.radius) })
  var kitchen = Kitchen(top: Top { spills, towel }, pots: pots)
  for thing in things {
    if thing is :plate(dish, spot) { kitchen.add_plate(dish, spot.vector()) }
  }

  kitchen
}

pub fn lamps(things: [Thing]) -> List<Vector> { centers(things, :lamp) }

fn centers(things: [Thing], kind: Kind) -> List<Vector> {
  things.filter(thing => thing.kind() == kind).map(thing => thing.spot().vector())
}

// Why it can't be cooked, if it can't.
pub fn objection(layout: Layout) -> Refusal? {
  spec lamp_count = layout.things.count(thing => thing is :lamp(_))
  spec plate_count = layout.things.count(thing => thing is :plate(_, _))
  claim (result == :no_lamp) == (lamp_count == 0)
  claim (result == :too_few_plates) == (plate_count < lamp_count)

  goal = Goal { lamps: lamps(layout.things), par: none }
  if goal.lamps.is_empty() { return :no_lamp }
  if centers(layout.things, :plate).size < goal.lamps.size { return :too_few_plates }
  if judge(goal, laid_out(layout.things, Spills {}), 0) is :served(_) { return :already_served }
  none
}
