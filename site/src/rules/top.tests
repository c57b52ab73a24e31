import ./counter
import ./spills { Liquid }
import ./vector { xy }

type Gap = Int where 0 <= it <= 12

// The gaps are from the plate's center to the open edges of a front corner.
test "a foot feels the puddle that its plate is in, however far it overhangs the counter" (
  liquid: Liquid,
  end_gap: Gap,
  front_gap: Gap,
  is_far_end: Bool,
) {
  x = if is_far_end { counter.length - F64(end_gap) } else { F64(end_gap) }
  center = xy(x, counter.depth - F64(front_gap))
  var top = Top {}
  top.spills.pour(liquid, center, center, 10.0)
  expect top.contacts_at(center).all(contact => contact.ground.surface == liquid.surface)
}
