// Bringing plates out on a break.
part of kitchen

// Where the next plate would go, if there may be one.
pub fn Kitchen.next_spot(self) -> Vector? {
  if @plates.size < most_plates { @free_spot() } else { none }
}

// The dishes take turns.
pub fn Kitchen.bring_out(edit self) {
  if @next_spot() is some(spot) { @serve(Dish.all[@served % Dish.all.size], spot) }
}
