import ../counter
import ../orders { lamp_radius }
import ./samples { fullest, lamp, plate, pot, streak, towel }

fn refusal(things: [Thing]) -> Refusal? {
  _ = Layout.of(things) catch why { return why }
  none
}

test "the rules' sizes are those of the things that are played with" {
  expect (counter.length, counter.depth) == (200.0, 85.0)
  expect F64(Kind.lamp.radius) == lamp_radius
}

test "each thing may touch each edge of the steel, and go no farther" {
  for (x, y, out_x, out_y) in [(0, 0, -1, 0), (0, 0, 0, -1), (1, 1, 1, 0), (1, 1, 0, 1)] {
    for step in [0, 1] {
      (dx, dy) = (out_x * step, out_y * step)
      corner = (200 * x + dx, 85 * y + dy)
      for thing in [
        plate(11 + 178 * x + dx, 11 + 63 * y + dy),
        pot(11 + 178 * x + dx, 11 + 63 * y + dy),
        lamp(18 + 164 * x + dx, 18 + 49 * y + dy),
        towel(29 + 142 * x + dx, 18 + 49 * y + dy),
        streak(:oil, corner, (100, 40)),
        streak(:oil, (100, 40), corner),
      ] {
        expected: Refusal? = if step == 1 { :off_the_steel(thing.kind()) } else { none }
        expect refusal([thing]) == expected
      }
    }
  }
}

test "things that have to stay apart are refused when they just touch, whichever came first" {
  for (first, touching, clear) in [
    (plate(30, 50), plate(52, 50), plate(52, 51)),
    (plate(30, 50), pot(30, 28), pot(30, 27)),
    (pot(30, 50), pot(52, 50), pot(53, 50)),
    (lamp(150, 38), lamp(114, 38), lamp(113, 38)),
    (lamp(150, 38), pot(170, 59), pot(171, 59)),
    (pot(180, 38), towel(171, 67), towel(141, 67)),
    (towel(100, 40), pot(137, 65), pot(137, 66)),
    (towel(100, 40), pot(100, 40), pot(59, 40)),
  ] {
    expect refusal([first, touching]) == :touching(touching.kind(), first.kind())
    expect refusal([touching, first]) == :touching(first.kind(), touching.kind())
    expect refusal([first, clear]) is none and refusal([clear, first]) is none
  }
}

test "anything else may overlap" {
  across = [streak(:water, (0, 40), (200, 40)), streak(:oil, (0, 40), (200, 40))]
  expect refusal([plate(100, 40), lamp(100, 40), towel(100, 40)] + across) is none
  expect refusal([pot(100, 40)] + across) is none
}

test "the fullest layout is allowed, and one more of anything isn't" {
  expect fullest().size == 45 and refusal(fullest()) is none
  for extra in [
    plate(120, 48), lamp(100, 40), pot(90, 11), towel(50, 50), streak(:oil, (1, 1), (1, 1)),
  ] {
    expect refusal(fullest() + [extra]) == :too_many(extra.kind())
  }
}
