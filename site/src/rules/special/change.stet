// The changes that a writer makes to a layout. Places are where the pointer was, before any
// snapping.
import ../spills { pour_radius }
import ../vector { Vector, xy }
import ./layout { Layout, keeps_the_rules }
import ./refusal { Refusal }
import ./thing { Kind, Spot, Thing }

pub type Change = add(Thing) | drag(from: Vector, to: Vector) | remove(Vector) | clear

pub fn Change.applied_to(self, layout: Layout) -> Layout fails Refusal {
  claim if self is :add(thing) {
    succeeds == keeps_the_rules(layout.things + [thing])
      and if succeeds { result.things == layout.things + [thing] }
  }

  // Remove takes just the one thing, and is refused only where there's nothing.
  claim if self is :remove(place) {
    if uppermost(layout.things, place) is some(index) {
      succeeds and result.things == layout.things.without(index)
    } else {
      fails
    }
  }

  Layout.of(@proposal(layout.things))
}

// What would be on the counter if no rule stood in the way, which is what shows during a drag.
pub fn Change.proposal(self, things: [Thing]) -> List<Thing> fails Refusal {
  var changed = things.list()
  match self {
    :add(thing) => changed.push(thing)
    :drag(from, to) => {
      index = uppermost(things, from) else fail :nothing_to_move
      changed[index] = shifted(things[index], to - from)
    }
    :remove(place) => _ = changed.remove(uppermost(things, place) else fail :nothing_to_remove)
    :clear => changed.clear()
  }

  changed
}

// The one thing that a press here takes.
fn uppermost(things: [Thing], place: Vector) -> Int? {
  // It's the first kind that's there, and the newest of that kind.
  claim (result is none) == not any thing in things { covers(thing, place) }
  claim if result is some(found) {
    0 <= found < things.size and covers(things[found], place) and every i, other in things {
      if covers(other, place) {
        rank(things[found]) < rank(other) or (rank(things[found]) == rank(other) and found >= i)
      }
    }
  }

  var found: Int? = none
  for i, thing in things {
    if not covers(thing, place) { continue }
    if found is some(best) and Int(things[best].kind()) < Int(thing.kind()) { continue }
    found = i
  }

  found
}

spec fn rank(thing: Thing) -> Int {
  match thing {
    :plate(_, _) => 1
    :pot(_) => 2
    :towel(_) => 3
    :lamp(_) => 4
    :streak(_, _, _) => 5
  }
}

fn covers(thing: Thing, place: Vector) -> Bool {
  (kind, offset) = (thing.kind(), place - thing.spot().vector())
  if thing is :streak(_, from, to) {
    line = to.vector() - from.vector()
    share = if from == to { 0.0 } else { (offset.dot(line) / line.dot(line)).clamp(0.0, 1.0) }
    return offset.distance_to(line * share) <= pour_radius
  }

  beyond = xy(
    max(offset.x.abs() - F64(kind.half_length), 0.0),
    max(offset.y.abs() - F64(kind.half_width), 0.0),
  )

  beyond.length() <= F64(kind.radius)
}

fn shifted(thing: Thing, shift: Vector) -> Thing fails Refusal {
  spot = Spot.nearest(thing.spot().vector() + shift)
  match thing {
    :plate(dish, _) => :plate(dish, spot)
    :pot(_) => :pot(spot)
    :towel(_) => :towel(spot)
    :lamp(_) => :lamp(spot)
    :streak(_, _, _) => fail :nothing_to_move
  }
}
