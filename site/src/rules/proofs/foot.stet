// The foot is round, and no point of it ever lifts, so each has some drag.
part of friction

spec fn is_on_foot(offset: Vector) -> Bool {
  offset.has_parts_within(8.001) and (offset.dot(offset) - 64.0).abs() <= 1e-12
}

// The sums of the foot's first few points, which come back to zero.
const foot_sums: List<Vector> = List.filled_by(25, count => Vector {
  x: foot[..count].sum(point => point.x),
  y: foot[..count].sum(point => point.y),
})

spec fn is_next_sum(next: Vector, sum: Vector, offset: Vector) -> Bool {
  sum.has_parts_within(70.0)
    and next.has_parts_within(70.0)
    and (sum + offset - next).has_parts_within(1e-12)
}

proof fn foot_is_round(i: Int) {
  require 0 <= i < 24
  claim is_on_foot(foot[i]) and is_next_sum(foot_sums[i + 1], foot_sums[i], foot[i])

  cases i
}

proof fn surface_has_ranges(surface: Surface) {
  claim 0.01 <= surface.friction <= 0.34 and 0.0 <= surface.plowing <= 2.4
}

proof fn brakes_a_little(braking: Vector, i: Int, contact: Contact, motion: Motion) {
  require 0 <= i < 24, identical(contact.offset, foot[i]), braking.has_parts_within(F64(i))
  require motion.is_in_range(), contact.ground.velocity.has_parts_within(1e4)

  spec added = contact.slip(motion).direction() * (contact.ground.surface.friction * (1.0 / 24.0))
  claim (braking + added).has_parts_within(F64(i + 1))

  foot_is_round(i)
  surface_has_ranges(contact.ground.surface)
  prove contact.slip(motion).length() <= 1e6
  prove braking.has_parts_within(24.0)
  prove added.has_parts_within(0.5)
}

proof fn all_bear_fair_loads(contacts: [Contact], lean: Vector) {
  require are_the_foot(contacts), lean.has_parts_within(2e6), lean.dot(lean) <= 0.8101
  claim every i in 0..24 {
    is_fair_drag(drag(contacts[i], 1.0 / 24.0, lean), contacts[i].ground.surface)
  } by {
    foot_is_round(i)
    bears_fair_load(contacts[i], lean)
  }
}

proof fn bears_fair_load(contact: Contact, lean: Vector) {
  require is_on_foot(contact.offset), lean.has_parts_within(2e6), lean.dot(lean) <= 0.8101
  claim is_fair_drag(drag(contact, 1.0 / 24.0, lean), contact.ground.surface)

  surface_has_ranges(contact.ground.surface)
  (apart, together) = (lean * 8.0 - contact.offset * 0.9, lean * 8.0 + contact.offset * 0.9)
  prove apart.dot(apart) >= 0.0 and together.dot(together) >= 0.0
  prove lean.dot(contact.offset).abs() <= 7.201
}
