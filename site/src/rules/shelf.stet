// Bringing plates out on a break, and taking them away.
part of kitchen

// Where the next plate would go, if there may be one.
pub fn Kitchen.next_spot(self) -> Vector? {
  if @plates.size < most_plates { @free_spot() } else { none }
}

// The dishes take turns.
pub fn Kitchen.bring_out(edit self) {
  if @next_spot() is some(spot) { @serve(Dish.all[@served % Dish.all.size], spot) }
}

pub type Taking = taken(index: Int) | still_moving | nothing_there

// Takes away the plate that's under a press, unless it's moving.
pub fn Kitchen.take_away(edit self, spot: Vector) -> Taking {
  index = @plate_at(spot) else @shards_at(spot) else return :nothing_there
  if not @plates[index].is_at_rest() { return :still_moving }
  @remove_plate(index)
  :taken(index)
}

// Of all the shards that are at a spot, these are the last to have fallen.
fn Kitchen.shards_at(self, spot: Vector) -> Int? {
  var newest: Int? = none
  for i, plate in @plates {
    if not plate.has_shards_at(spot) { continue }
    if newest is some(other) and @plates[other].breakage > plate.breakage { continue }
    newest = i
  }

  newest
}

fn Kitchen.remove_plate(edit self, index: Int) {
  @morsels = @morsels.filter_map(morsel => morsel.without_plate(index, @plates))
  @sauce = @sauce.filter_map(dab => dab.without_plate(index))
  _ = @plates.remove(index)
  _ = @dishes.remove(index)
  _ = @serials.remove(index)
}
