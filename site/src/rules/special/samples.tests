// Things and layouts for the tests.
import ../dish { Dish }
import ../spills { Liquid }
import ./thing { Spot, Thing }

pub fn plate(x: Int, y: Int, dish: Dish = :peas) -> Thing { :plate(dish, Spot { x, y }) }
pub fn pot(x: Int, y: Int) -> Thing { :pot(Spot { x, y }) }
pub fn towel(x: Int, y: Int) -> Thing { :towel(Spot { x, y }) }
pub fn lamp(x: Int, y: Int) -> Thing { :lamp(Spot { x, y }) }

pub fn streak(liquid: Liquid, from: (Int, Int), to: (Int, Int)) -> Thing {
  :streak(liquid, Spot { x: from.0, y: from.1 }, Spot { x: to.0, y: to.1 })
}

// As many of each thing as there can be. Three lamps have their plates, and a skim of 0, 36, 0
// takes the oldest plate to the fourth.
pub fn fullest() -> List<Thing> {
  [plate(110, 18), plate(18, 18), plate(55, 18), plate(18, 67)]
    + List.filled_by(5, i => plate(50 + 23 * i, 74, Dish.all[i % 3]))
    + List.filled_by(3, i => plate(45 + 23 * i, 48, Dish.all[i]))
    + [lamp(140, 18), lamp(18, 18), lamp(55, 18), lamp(18, 67)]
    + [pot(189, 11), pot(189, 34), pot(189, 74), pot(166, 74), towel(120, 56)]
    + List.filled_by(24, i => streak(Liquid.all[i % 3], (0, 39 + 2 * i), (200, 85 - 2 * i)))
}
