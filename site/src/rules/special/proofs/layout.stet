// The lemmas behind the claims about layouts.
part of layout

proof fn clashes_by_the_rules(thing: Thing, other: Thing) {
  claim thing.clashes_with(other) == not can_share_counter(other, thing)
}

pub proof fn is_short(layout: Layout) {
  claim layout.things.size <= 45

  counts_add_up(layout.things)
}

proof fn counts_add_up(things: [Thing]) {
  claim things.size
    == things.count(thing => thing is :plate(_, _))
      + things.count(thing => thing is :lamp(_))
      + things.count(thing => thing is :pot(_))
      + things.count(thing => thing is :towel(_))
      + things.count(thing => thing is :streak(_, _, _))

  if things.size > 0 { counts_add_up(things[..things.size - 1]) }
}
