import ./dish { Dish }
import ./helpers { after_skim, settle }
import ./printed { set_up }
import ./shot { Shot }
import ./towel { Towel }

type Move = skim(index: Int, shot: Shot) | whip

fn throw(aim: Int, strength: Int, spin: Int = 0, index: Int = 0) -> Move {
  :skim(index, Shot { aim, strength, spin })
}

fn played(order: Order, moves: [Move]) -> Verdict {
  var kitchen = set_up(order)
  for move in moves {
    match move {
      :skim(index, shot) => kitchen.skim(index, shot.motion())
      :whip => if edit kitchen.top.towel is some(towel) { towel.whip() }
    }

    _ = settle(edit kitchen)
  }

  judge(order.goal(), kitchen, moves.size)
}

const dry_run = Order.dry_run.goal()
const perfect = Verdict.served(Score { is_clean: true, is_quick: true })

table solution(order: Order) -> List<Move> {
  :on_a_break    => []
  :dry_run       => [throw(-8, 64, spin: 6)]
  :wet_side      => [throw(-9, 70)]
  :oil_slick     => [throw(11, 52)]
  :old_trick     => [:whip]
  :round_the_pot => [throw(-14, 64, spin: 12)]
  :two_for_one   => [throw(6, 72)]
  :soft_landing  => [throw(14, 68), :whip]
  :full_house    => [throw(-4, 72), throw(0, 66, index: 1), throw(0, 56, index: 2)]
}

test "every ticket can be done for three stars" {
  for order in Order.all[1..] { expect played(order, solution(order)) == perfect }
}

test "each ticket begins at rest and unserved, with room for a plate of its own under each lamp" {
  for order in Order.all {
    var kitchen = set_up(order)
    _ = kitchen.step()
    expect kitchen == set_up(order) and judge(order.goal(), kitchen, 0) == :waiting
    expect order == :on_a_break or order.lamps().size == kitchen.plates.size
    for i, lamp in order.lamps() {
      expect worktop.inset(lamp_radius).has(lamp)
      expect order.lamps()[..i].all(other => other.distance_to(lamp) > 2.0 * lamp_radius)
    }
  }
}

test "on every ticket, a star is lost for one extra move" {
  slow = Verdict.served(Score { is_clean: true, is_quick: false })
  for order in Order.all[1..] {
    expect played(order, [throw(0, 0)] + solution(order)) == slow
  }
}

const spilled = Verdict.served(Score { is_clean: false, is_quick: true })

test "a skim that leaves the peas in a tight heap is served" {
  expect judge(dry_run, after_skim(set_up(:dry_run), -32, 78, 14), 1) == perfect
  expect judge(dry_run, after_skim(set_up(:dry_run), -35, 82, 2), 1) == spilled
  expect judge(dry_run, after_skim(set_up(:dry_run), -33, 80, 14), 1) == spilled
}

test "a star is lost for spilled peas, or for sauce that has dripped" {
  for (dish, spin) in [(Dish.peas, 24.0), (Dish.custard, 19.0)] {
    var kitchen = Kitchen()
    kitchen.add_plate(dish, xy(150.0, 38.0))
    kitchen.skim(0, Motion { spin })
    _ = settle(edit kitchen)
    expect judge(dry_run, kitchen, 1) == spilled
  }
}

expect Score { is_clean: false, is_quick: false }.stars() == 1
expect Score { is_clean: false, is_quick: true }.stars() == 2
expect Score { is_clean: true, is_quick: true }.stars() == 3

test "a plate that's short, on the towel, or one of a pair isn't enough" {
  expect played(:dry_run, [throw(-6, 55)]) == :waiting
  expect played(:soft_landing, [throw(14, 68)]) == :waiting
  expect played(:full_house, [throw(-4, 72)]) == :waiting
}

test "a plate has to be wholly inside the ring, and at rest" {
  for (x, verdict) in [(157.0, perfect), (157.1, Verdict.waiting)] {
    var kitchen = Kitchen()
    kitchen.add_plate(:peas, xy(x, 38.0))
    expect judge(dry_run, kitchen, 1) == verdict
    kitchen.skim(0, Motion { spin: 5.0 })
    expect judge(dry_run, kitchen, 1) == :waiting
  }
}

// The towel's corner is at 9 by 6.3 cm from the plate's center, or at 9 by 6.4.
test "a plate isn't served with its rim over a corner of the towel, though its foot is clear" {
  for (gap, verdict) in [(6.3, Verdict.waiting), (6.4, perfect)] {
    var kitchen = Kitchen(top: Top { towel: Towel(xy(150.0 - 9.0 - 29.0, 38.0 + gap + 18.0)) })
    kitchen.add_plate(:peas, xy(150.0, 38.0))
    expect judge(dry_run, kitchen, 1) == verdict
  }
}

test "a broken plate ends a ticket, but not a break" {
  expect played(:dry_run, [throw(180, 60)]) == :smashed
  expect played(:on_a_break, [throw(180, 60)]) == :waiting
}

test "with no par, a clean try earns three stars however long it took, and a spill only one" {
  goal = Goal { ..dry_run, par: none }
  expect judge(goal, after_skim(set_up(:dry_run), -8, 64, 6), 9) == perfect
  expect judge(goal, after_skim(set_up(:dry_run), -37, 84, 0), 1)
    == :served(Score { is_clean: false, is_quick: false })
}
