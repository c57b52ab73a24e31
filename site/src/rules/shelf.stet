// Adding plates on a break, and taking them away.
part of kitchen

// Where the next plate would go, if there may be one.
pub fn Kitchen.next_spot(self) -> Vector? {
  if @plates.size < most_plates { @free_spot() } else { none }
}

// The dishes take turns.
pub fn Kitchen.add_next_plate(edit self) {
  // It adds a plate just when there's a spot and fewer than twelve are out, whole or broken.
  spec has_room = old @plates.size < 12 and (old self).free_spot() is not none
  claim @plates.size == old @plates.size + (if has_room { 1 } else { 0 })

  if @next_spot() is some(spot) { @add_plate(Dish.all[@plates_added % Dish.all.size], spot) }
}

// The first place for another plate, working down the counter from the cook's end.
pub fn Kitchen.free_spot(self) -> Vector? {
  claim if result is some(spot) { worktop.has(spot) and @touches_nothing_at(spot) }

  for x in 16..190 by 6 {
    for y in 15..75 by 6 {
      spot = Vector { x: F64(x), y: F64(y) }
      if @has_room_at(spot) { return spot }
    }
  }

  none
}

// Whether a plate that's set down here is clear of all that stands or lies on the counter.
spec fn Kitchen.touches_nothing_at(self, spot: Vector) -> Bool {
  (every other in @plates { other.is_broken() or other.center.distance_to(spot) > 22.0 })
    and (every pot in @pots { pot.center.distance_to(spot) > 11.0 + pot.radius })
    and every morsel in @morsels {
      if morsel.place is :on_counter(loose) {
        loose.spot.distance_to(spot) > 11.0 + morsel.food.radius
      }
    }
}

fn Kitchen.has_room_at(self, spot: Vector) -> Bool {
  reach = plate.radius + 2.0
  @plates.all(other => other.is_broken() or other.center.distance_to(spot) > reach + plate.radius)
    and @pots.all(pot => pot.center.distance_to(spot) > reach + pot.radius)
    and not @morsels.any(morsel => morsel.is_in_the_way_at(spot))
}

pub type Taking = taken(index: Int) | still_moving | nothing_there

// Takes away the plate that's under a press, unless it's moving.
pub fn Kitchen.take_away(edit self, spot: Vector) -> Taking {
  // A press finds a plate just when one's center, or the middle of its shards, is within 11 cm.
  spec before = old @plates
  claim (result is :nothing_there) == not before.any(plate => is_pressed(plate, spot))
  claim if result is :still_moving {
    before.any(plate => is_pressed(plate, spot) and not plate.is_at_rest())
  }

  claim if result is :taken(index) {
    0 <= index < before.size
      and is_pressed(before[index], spot)
      and before[index].is_at_rest()
      and every other in before {
        not (is_pressed(other, spot) and goes_before(other, before[index]))
      }
  }

  // Just that plate goes, and the others keep their order, places, motions, dishes and serials.
  claim if result is :taken(index) {
    @plates.size == before.size - 1 and every i in 0..@plates.size {
      from = if i < index { i } else { i + 1 }
      identical(@plates[i], before[from])
        and @dishes[i] == old @dishes[from]
        and @serials[i] == old @serials[from]
    }
  } else {
    identical(self, old self)
  }

  // The pots, the towel, the streaks and the dishes' turns stay, and no pea is lost.
  claim identical(@pots, old @pots)
    and identical(@top, old @top)
    and @plates_added == old @plates_added
  claim @morsels.count(one => one.food == :pea) == old @morsels.count(one => one.food == :pea)

  index = @plate_at(spot) else @shards_at(spot) else return :nothing_there
  if not @plates[index].is_at_rest() { return :still_moving }
  @remove_plate(index)
  :taken(index)
}

spec fn is_pressed(plate: Plate, spot: Vector) -> Bool { plate.center.distance_to(spot) <= 11.0 }

// A whole plate goes before shards, and newer shards before older.
spec fn goes_before(one: Plate, other: Plate) -> Bool {
  match (one.breakage, other.breakage) {
    (_, none) => false
    (none, some(_)) => true
    (some(mine), some(theirs)) => mine > theirs
  }
}

// Of all the shards that are at a spot, these are the last to have fallen.
fn Kitchen.shards_at(self, spot: Vector) -> Int? {
  claim are_newest_shards(result, @plates, spot)

  var newest: Int? = none
  for i, plate in @plates {
    if not plate.has_shards_at(spot) { continue }
    if newest is some(other) and @plates[other].broke_after(plate) { continue }
    newest = i
  }

  newest
}

spec fn are_newest_shards(found: Int?, plates: [Plate], spot: Vector) -> Bool {
  index = found else return every other in plates { not other.has_shards_at(spot) }
  0 <= index < plates.size and plates[index].has_shards_at(spot) and every other in plates {
    if other.has_shards_at(spot) { not goes_before(other, plates[index]) }
  }
}

fn Kitchen.remove_plate(edit self, index: Int) {
  claim @morsels.count(one => one.food == :pea) == old @morsels.count(one => one.food == :pea)

  @morsels = @morsels.filter_map(morsel => morsel.without_plate(index, @plates))
  @sauce = @sauce.filter_map(dab => dab.without_plate(index))
  _ = @plates.remove(index)
  _ = @dishes.remove(index)
  _ = @serials.remove(index)
}
