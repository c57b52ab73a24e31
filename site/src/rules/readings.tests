import ./motion { Motion }
import ./vector { xy }

test "sauce that has all dripped off has no gauge, though another plate's still has" {
  var kitchen = Kitchen()
  kitchen.serve(:custard, xy(50.0, 40.0))
  kitchen.serve(:ravioli, xy(150.0, 40.0))
  kitchen.skim(0, Motion { spin: 24.0 })
  while not kitchen.is_at_rest() { _ = kitchen.step() }
  expect strains(kitchen, 0).map(found => found.label) == ["Custard"]
  expect strains(kitchen, 1).map(found => found.label) == ["Ravioli", "Sauce"]
}
