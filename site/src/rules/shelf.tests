import ./dish { Dish }
import ./layouts

test "the dishes take turns, and each plate gets the next serial, until twelve are out" {
  var kitchen = layouts.set_up(:on_a_break)
  for _ in 0..10 { kitchen.bring_out() }
  expect kitchen.next_spot() is none and kitchen.free_spot() is not none
  expect kitchen.serials == List.filled_by(12, i => i)
  expect kitchen.dishes[3..7] == [Dish.peas, :custard, :ravioli, :peas]
}
