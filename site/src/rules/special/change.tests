import ./samples { lamp, plate, pot, streak, towel }

fn after(things: [Thing], change: Change) -> List<Thing> {
  change.applied_to(Layout.of(things.list())).things
}

test "a dragged thing keeps its age and its place under the pointer, and snaps" {
  things = [plate(30, 50, :custard), plate(53, 50), lamp(150, 38)]
  expect after(things, :drag(xy(35.2, 45.0), xy(105.6, 25.6)))
    == [plate(100, 31, :custard), plate(53, 50), lamp(150, 38)]
  expect after(things, :drag(xy(53.0, 50.0), xy(54.0, 50.0)))[1] == plate(54, 50)
  expect after(things, :drag(xy(53.0, 50.0), xy(40.0, 50.0))) fails :touching(:plate, :plate)
  expect after(things, :drag(xy(150.0, 38.0), xy(1e9, 38.0))) fails :off_the_steel(:lamp)
}

test "a streak can't be dragged, and bare steel has nothing to drag or remove" {
  things = [streak(:oil, (20, 20), (80, 20))]
  expect after(things, :drag(xy(50.0, 20.0), xy(50.0, 40.0))) fails :nothing_to_move
  expect after(things, :drag(xy(50.0, 40.0), xy(50.0, 20.0))) fails :nothing_to_move
  expect after(things, :remove(xy(50.0, 40.0))) fails :nothing_to_remove
}

test "removing takes a plate, the towel, a lamp and then streaks from the newest, whatever their age" {
  (older, newer) = (streak(:sauce, (0, 40), (200, 40)), streak(:water, (100, 0), (100, 85)))
  for things in [
    [plate(100, 40), older, lamp(100, 40), newer, towel(100, 40)],
    [towel(100, 40), lamp(100, 40), older, newer, plate(100, 40)],
  ] {
    var left = things.list()
    for taken in [plate(100, 40), towel(100, 40), lamp(100, 40), newer, older] {
      expected = left.filter(thing => thing != taken)
      left = after(left, :remove(xy(100.0, 40.0)))
      expect left == expected
    }
  }

  expect after([pot(100, 40), older], :remove(xy(100.0, 40.0))) == [older]
}

test "a thing is at a spot out to its edge, and no farther" {
  for (thing, edge, outward) in [
    (plate(100, 40), xy(111.0, 40.0), xy(1.0, 0.0)),
    (pot(100, 40), xy(93.4, 31.2), xy(-0.6, -0.8)),
    (lamp(100, 40), xy(100.0, 58.0), xy(0.0, 1.0)),
    (towel(100, 40), xy(71.0, 57.9), xy(-1.0, 0.0)),
    (towel(100, 40), xy(128.9, 22.0), xy(0.0, -1.0)),
    (streak(:oil, (20, 20), (60, 50)), xy(37.3, 38.6), xy(-0.6, 0.8)),
    (streak(:oil, (20, 20), (60, 50)), xy(63.6, 52.7), xy(0.8, 0.6)),
    (streak(:oil, (20, 20), (20, 20)), xy(15.5, 20.0), xy(-1.0, 0.0)),
  ] {
    expect covers(thing, edge - outward * 0.01) and not covers(thing, edge + outward * 0.01)
  }
}

test "clearing empties the counter" {
  expect after([plate(30, 50), streak(:oil, (20, 20), (80, 20))], :clear).is_empty()
}
