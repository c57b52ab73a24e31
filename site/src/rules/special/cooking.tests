import ../helpers { after_skim }
import ../orders { Score }
import ../vector { xy }
import ./samples { any_layout, custard_ticket, fullest, lamp, plate, towel }

test "a written streak bends a plate's path" {
  wet = custard_ticket()
  dry = wet.filter(thing => thing.kind() != :streak)
  for (things, end) in [(wet, xy(145.7, 34.4)), (dry, xy(128.9, 45.0))] {
    kitchen = after_skim(set_up(Layout.of(things)), 0, 60, 0)
    expect kitchen.plates[0].center.distance_to(end) < 0.07
  }
}

test "the fullest layout has all its things, and can be served cleanly" {
  kitchen = after_skim(set_up(Layout.of(fullest())), 0, 36, 0)
  expect kitchen.plates.size == 12
    and kitchen.pots.map(one => one.radius) == [11.0, 11.0, 11.0, 11.0]
  expect kitchen.top.towel?.center == xy(120.0, 56.0)
  expect judge(Goal { lamps: lamps(fullest()), par: 1 }, kitchen, 1)
    == :served(Score { is_clean: true, is_quick: true })
}

test "cooking needs a lamp, a plate for each lamp, and something left to do" {
  cases: List<(List<Thing>, Refusal?)> = [
    ([], :no_lamp),
    ([plate(150, 38)], :no_lamp),
    ([plate(150, 38), lamp(150, 38), lamp(40, 40)], :too_few_plates),
    ([plate(150, 38), lamp(150, 38)], :already_served),
    ([plate(157, 38), lamp(150, 38), plate(30, 30)], :already_served),
    ([plate(157, 39), lamp(150, 38)], none),
    ([plate(150, 38), lamp(150, 38), plate(90, 40), lamp(40, 40)], none),
    ([plate(150, 38), lamp(150, 38), towel(110, 38)], none),
    ([plate(150, 38), lamp(150, 38), towel(109, 38)], :already_served),
  ]

  for (things, expected) in cases { expect objection(Layout.of(things.list())) == expected }
}

test "any layout begins at rest, with its plates in the order that they were written" (seed: u32) {
  layout = any_layout(seed)
  begun = set_up(layout)
  var kitchen = copy begun
  _ = kitchen.step()
  expect kitchen == begun and kitchen.is_at_rest()
  for i, thing in layout.things.filter(thing => thing is :plate(_, _)) {
    :plate(dish, spot) = thing else panic("it's a plate")
    expect kitchen.dishes[i] == dish and kitchen.plates[i].center == xy(F64(spot.x), F64(spot.y))
  }
}
