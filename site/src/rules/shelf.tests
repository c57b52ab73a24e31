import ./dish { Dish }
import ./helpers { longest_wait, settle }
import ./printed
import ./readings { Tally, pea_tally }
import ./shot { Degrees, Percent, Shot }
import ./vector { xy }

// Where the plates are laid out on a break.
const peas_spot = xy(28.0, 42.0)
const ravioli_spot = xy(36.0, 69.0)
const custard_spot = xy(160.0, 21.0)

fn push(edit kitchen: Kitchen, index: Int, aim: Int, strength: Int) {
  kitchen.skim(index, Shot { aim, strength, spin: 0 }.motion())
}

fn pea_spots(kitchen: Kitchen) -> List<Vector> {
  kitchen.morsels.filter(morsel => morsel.food == :pea).map(pea => pea.spot(kitchen.plates))
}

test "plates that are added at free spots touch nothing, until the counter is full" {
  var kitchen = Kitchen(pots: [Pot { center: xy(40.0, 40.0), radius: 13.0 }])
  while kitchen.free_spot() is some(spot) { kitchen.add_plate(:custard, spot) }
  before = copy kitchen.plates
  _ = kitchen.step()
  expect kitchen.plates == before and before.size > 12
}

test "the dishes take turns, and each plate gets the next serial, until twelve are out" {
  var kitchen = printed.set_up(:on_a_break)
  for _ in 0..10 { kitchen.add_next_plate() }
  expect kitchen.next_spot() is none and kitchen.free_spot() is not none
  expect kitchen.serials == List.filled_by(12, i => i)
  expect kitchen.dishes[3..7] == [Dish.peas, :custard, :ravioli, :peas]
}

test "the dishes keep their turns, whichever plates are taken" (choices: [u8; 9]) {
  var kitchen = printed.set_up(:on_a_break)
  for turn, choice in choices {
    spot = copy kitchen.plates[Int(choice) % 3].center
    expect kitchen.take_away(spot) == :taken(Int(choice) % 3)
    kitchen.add_next_plate()
    expect kitchen.dishes.last() == [Dish.peas, :custard, :ravioli][turn % 3]
  }
}

test "a plate's peas stay where they were, and its other food goes with it" {
  var kitchen = printed.set_up(:on_a_break)
  before = pea_spots(kitchen)
  expect kitchen.take_away(peas_spot) == :taken(0) and kitchen.is_at_rest()
  expect pea_spots(kitchen) == before
  expect pea_tally(kitchen.morsels) == Tally { on_plates: 0, on_counter: 12, on_floor: 0 }
  expect kitchen.morsels[12..].map(morsel => morsel.food)
    == [:raviolo, :raviolo, :raviolo, :custard]

  expect kitchen.take_away(ravioli_spot) == :taken(0)
  expect kitchen.morsels[12..].map(morsel => morsel.spot(kitchen.plates)) == [custard_spot]
  expect kitchen.sauce.map(dab => dab.plate) == List.filled(9, 0)
}

test "peas that overhang the edge drop to the floor when their plate is taken" {
  var kitchen = Kitchen()
  kitchen.add_plate(:peas, xy(197.0, 40.0))
  expect kitchen.take_away(xy(197.0, 40.0)) == :taken(0)
  expect pea_tally(kitchen.morsels) == Tally { on_plates: 0, on_counter: 7, on_floor: 5 }
}

test "a plate can be taken as soon as it has stopped, and its peas roll on to rest" {
  var kitchen = printed.set_up(:on_a_break)
  push(edit kitchen, 0, 0, 40)
  for _ in 0..longest_wait {
    if kitchen.take_away(copy kitchen.plates[0].center) != :still_moving { break }
    _ = kitchen.step()
  }

  expect kitchen.plates.size == 2 and not kitchen.is_at_rest()
  _ = settle(edit kitchen)
  expect pea_tally(kitchen.morsels).on_counter == 12
}

test "shards are taken from within 11 cm, and what they spilled stays on the floor" {
  var kitchen = printed.set_up(:on_a_break)
  push(edit kitchen, 0, 180, 60)
  _ = settle(edit kitchen)
  (middle, spilled) = (copy kitchen.plates[0].center, copy kitchen.morsels[..13])
  expect kitchen.take_away(middle + xy(0.0, 11.01)) == :nothing_there
  expect kitchen.take_away(middle + xy(0.0, 10.99)) == :taken(0)
  expect kitchen.morsels[..13] == spilled
}

test "newer shards go before older, whichever plate was added first" {
  first = each(0, 1)
  var kitchen = Kitchen()
  kitchen.add_plate(:peas, xy(38.0, 70.0))
  kitchen.add_plate(:custard, xy(62.0, 70.0))
  for index in [first, 1 - first] {
    push(edit kitchen, index, [60, 120][index], 60)
    _ = settle(edit kitchen)
  }

  between = xy(50.0, 92.0)
  expect kitchen.plates.all(plate => plate.has_shards_at(between))
  expect kitchen.take_away(between) == :taken(1 - first)
  expect kitchen.take_away(between) == :taken(0) and kitchen.plates.is_empty()
}

test "a whole plate goes before the shards under it, and shields them while it moves" {
  var kitchen = printed.set_up(:on_a_break)
  push(edit kitchen, 1, 90, 60)
  _ = settle(edit kitchen)
  kitchen.add_plate(:custard, xy(36.0, 80.0))
  both = xy(36.0, 86.0)

  var moving = copy kitchen
  push(edit moving, 3, 0, 20)
  expect moving.take_away(both) == :still_moving and moving.plates.size == 4

  expect kitchen.take_away(both) == :taken(3)
  expect kitchen.take_away(both) == :taken(1)
  expect kitchen.take_away(both) == :nothing_there
}

test "after a plate is taken, the rest play out just as if it had never been added" (
  aim: Degrees,
  strength: Percent,
) {
  gone = each(0..3)
  spots = [xy(60.0, 40.0), xy(90.0, 30.0), xy(88.0, 56.0)]
  dishes = [Dish.ravioli, :custard, :ravioli]
  var taken = Kitchen(), never_added = Kitchen()
  for i, spot in spots {
    taken.add_plate(dishes[i], spot)
    if i != gone { never_added.add_plate(dishes[i], spot) }
  }

  expect taken.take_away(spots[gone]) == :taken(gone)
  push(edit taken, 0, aim, strength)
  push(edit never_added, 0, aim, strength)
  _ = settle(edit taken)
  _ = settle(edit never_added)
  expect taken.plates == never_added.plates and taken.dishes == never_added.dishes
  expect taken.morsels == never_added.morsels and taken.sauce == never_added.sauce
}
