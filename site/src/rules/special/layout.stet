// The counter as a writer has laid it out, and the rules that every layout keeps.
import json { Json }
import ./refusal { Refusal }
import ./thing { Kind, Spot, Thing }

part proofs/layout

// The oldest thing comes first.
pub type Layout { pub readonly things: List<Thing> }
  // allow(slow-guard): the counts are tested first, so at most 45 things are compared in pairs.
  claim keeps_the_rules(@things)

pub Layout is Json

pub fn Layout.bare() -> Layout { Layout { things: [] } }

// Every other layout is made here, or else is read from JSON, whose reader tests the same claim.
pub fn Layout.of(take things: List<Thing>) -> Layout fails Refusal {
  claim succeeds == keeps_the_rules(things)
  claim if succeeds { result.things == things }

  for kind in Kind.all {
    if things.count(thing => thing.kind() == kind) > kind.most { fail :too_many(kind) }
  }

  // The loop has been through every kind, down to the last.
  prove things.count(thing => thing is :streak(_, _, _)) <= 24
  for thing in things {
    if not thing.is_on_steel() { fail :off_the_steel(thing.kind()) }
  }

  for later, thing in things {
    invariant every i in 0..later {
      every j in 0..i { can_share_counter(things[j], things[i]) }
    }

    for earlier in 0..later {
      other = things[earlier]
      proof clashes_by_the_rules(thing, other)
      if thing.clashes_with(other) { fail :touching(thing.kind(), other.kind()) }
    }
  }

  Layout { things }
}

// The rules as the owner gave them. They share nothing with the code that refuses a layout.
pub spec fn keeps_the_rules(things: [Thing]) -> Bool {
  things.count(thing => thing is :plate(_, _)) <= 12
    and things.count(thing => thing is :lamp(_)) <= 4
    and things.count(thing => thing is :pot(_)) <= 4
    and things.count(thing => thing is :towel(_)) <= 1
    and things.count(thing => thing is :streak(_, _, _)) <= 24
    and (every thing in things { lies_on_steel(thing) })
    and every later in 0..things.size {
      every earlier in 0..later { can_share_counter(things[earlier], things[later]) }
    }
}

// The steel is 200 cm by 85, and the towel 58 by 36. A ring's radius is 18, and a plate's or a
// pot's is 11.
spec fn lies_on_steel(thing: Thing) -> Bool {
  match thing {
    :plate(_, at) | :pot(at) => 11 <= at.x <= 189 and 11 <= at.y <= 74
    :lamp(at) => 18 <= at.x <= 182 and 18 <= at.y <= 67
    :towel(at) => 29 <= at.x <= 171 and 18 <= at.y <= 67
    :streak(_, from, to) =>
      0 <= from.x <= 200 and 0 <= from.y <= 85 and 0 <= to.x <= 200 and 0 <= to.y <= 85
  }
}

spec fn can_share_counter(one: Thing, other: Thing) -> Bool {
  match (one, other) {
    (:plate(_, a) | :pot(a), :plate(_, b) | :pot(b)) => are_over(22, a, b)
    (:lamp(a), :lamp(b)) => are_over(36, a, b)
    (:pot(a), :lamp(b)) | (:lamp(b), :pot(a)) => are_over(29, a, b)
    (:pot(pot), :towel(towel)) | (:towel(towel), :pot(pot)) => is_clear_of_towel(pot, towel)
    else => true
  }
}

spec fn are_over(distance: u8, a: Spot, b: Spot) -> Bool {
  (a.x - b.x) * (a.x - b.x) + (a.y - b.y) * (a.y - b.y) > Int(distance) * distance
}

spec fn is_clear_of_towel(pot: Spot, towel: Spot) -> Bool {
  x = pot.x - min(max(pot.x, towel.x - 29), towel.x + 29)
  y = pot.y - min(max(pot.y, towel.y - 18), towel.y + 18)
  x * x + y * y > 11 * 11
}
