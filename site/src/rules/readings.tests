import ./helpers { settle }
import ./motion { Motion }
import ./vector { xy }

test "sauce that has all dripped off has no gauge, though another plate's still has" {
  var kitchen = Kitchen()
  kitchen.add_plate(:custard, xy(50.0, 40.0))
  kitchen.add_plate(:ravioli, xy(150.0, 40.0))
  kitchen.skim(0, Motion { spin: 24.0 })
  _ = settle(edit kitchen)
  expect strains(kitchen, 0).map(found => found.label) == ["Custard"]
  expect strains(kitchen, 1).map(found => found.label) == ["Ravioli", "Sauce"]
}

test "a gauge shows the worst jolt that its food feels, and says slipping if any one piece is" {
  plate = Plate { center: xy(100.0, 40.0), motion: Motion { spin: 5.0 } }
  near = Perch { spot: xy(2.0, 0.0) }
  far = Perch { spot: xy(0.0, 4.0), slip: xy(0.0, 1.0) }
  for perches in [[near, far], [far, near]] {
    expect strain("Peas", 68.67, plate, perches)
      == Strain { label: "Peas", jolt: 100.0, grip: 68.67, is_slipping: true }
  }

  expect strain("Peas", 68.67, plate, [near])
    == Strain { label: "Peas", jolt: 50.0, grip: 68.67, is_slipping: false }
}
