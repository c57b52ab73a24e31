// Things and layouts for the tests.
import codec
import crc
import random
import ../dish { Dish }
import ../spills { Liquid }
import ./layout { Layout }
import ./thing { Spot, Thing }

pub fn plate(x: Int, y: Int, dish: Dish = :peas) -> Thing { :plate(dish, Spot { x, y }) }
pub fn pot(x: Int, y: Int) -> Thing { :pot(Spot { x, y }) }
pub fn towel(x: Int, y: Int) -> Thing { :towel(Spot { x, y }) }
pub fn lamp(x: Int, y: Int) -> Thing { :lamp(Spot { x, y }) }

pub fn streak(liquid: Liquid, from: (Int, Int), to: (Int, Int)) -> Thing {
  :streak(liquid, Spot { x: from.0, y: from.1 }, Spot { x: to.0, y: to.1 })
}

// As many of each thing as there can be. Three lamps have their plates, and a skim of 0, 36, 0
// takes the oldest plate to the fourth.
pub fn fullest() -> List<Thing> {
  [plate(110, 18), plate(18, 18), plate(55, 18), plate(18, 67)]
    + List.filled_by(5, i => plate(50 + 23 * i, 74, Dish.all[i % 3]))
    + List.filled_by(3, i => plate(45 + 23 * i, 48, Dish.all[i]))
    + [lamp(140, 18), lamp(18, 18), lamp(55, 18), lamp(18, 67)]
    + [pot(189, 11), pot(189, 34), pot(189, 74), pot(166, 74), towel(120, 56)]
    + List.filled_by(24, i => streak(Liquid.all[i % 3], (0, 39 + 2 * i), (200, 85 - 2 * i)))
}

// What's left of some random tries at adding things. It may be nearly bare, or packed.
pub fn any_layout(seed: u32) -> Layout {
  var rng = random.new(seed), layout = Layout.of([plate(rng.between(11, 189), rng.between(11, 74))])
  for _ in 0..rng.below(300) {
    (x, y) = (rng.between(0, 200), rng.between(0, 85))
    thing = match rng.below(16) {
      0 => streak(Liquid.all[rng.below(3)], (x, y), (rng.between(0, 200), rng.between(0, 85)))
      1 => towel(x, y)
      2..=3 => lamp(x, y)
      4..=7 => pot(x, y)
      else => plate(x, y, Dish.all[rng.below(3)])
    }

    layout = Layout.of(layout.things + [thing]) catch _ { continue }
  }

  layout
}

// What follows a link's #, made by README.md's account of it, with no check of any rule.
pub fn code_by_hand(things: [Thing], par: Int = 1, title: Str = "By hand") -> Text {
  packed = things.flat_map(numbers).map(number => u8(number))
  body = "{par}.{codec.base64_url(packed)}.{codec.base64_url(title)}"
  "{body}.{crc.crc32(0, body)}"
}

fn numbers(thing: Thing) -> List<Int> {
  match thing {
    :plate(dish, at) => [Int(dish), at.x, at.y, at.x, at.y]
    :pot(at) => [3, at.x, at.y, at.x, at.y]
    :towel(at) => [4, at.x, at.y, at.x, at.y]
    :lamp(at) => [5, at.x, at.y, at.x, at.y]
    :streak(liquid, from, to) => [6 + Int(liquid), from.x, from.y, to.x, to.y]
  }
}

// A skim of 0, 60, 0 serves it, but only because the water bends the custard's path into the ring.
pub fn custard_ticket() -> List<Thing> {
  [plate(30, 45, :custard), pot(100, 15), streak(:water, (55, 52), (120, 52)), lamp(146, 34)]
}
