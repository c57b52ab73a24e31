// Everything comes to rest soon after the plates and the towel do, and nothing is stopped short.
import random { Rng }
import ./counter
import ./dish { Dish }
import ./helpers { step_until, take_steps }
import ./kitchen { Kitchen, tick }
import ./motion { most_energy }
import ./orders { Order }
import ./printed { set_up }
import ./shot { Shot }
import ./special/cooking
import ./special/samples { any_layout }
import ./spills { Liquid }
import ./vector { Vector, polar, xy }

// In centimeters a second. It's two or three pixels a second on a laptop.
const visible_speed = 0.5

fn expect_rest(edit kitchen: Kitchen) {
  step_until(edit kitchen, now => now.are_plates_at_rest())
  for _ in 0..240 * 5 {
    if kitchen.is_at_rest() { break }
    before = copy kitchen.morsels
    _ = kitchen.step()
    for i, morsel in kitchen.morsels {
      (:on_plate(_, from), :on_plate(_, to)) = (before[i].place, morsel.place) else continue
      if to.slip is none { expect from.spot.distance_to(to.spot) / tick < visible_speed }
    }
  }

  expect kitchen.is_at_rest()
}

fn any_spot(edit rng: Rng) -> Vector {
  xy(rng.float() * counter.length, rng.float() * counter.depth)
}

fn any_shot(edit rng: Rng) -> Shot {
  Shot { aim: rng.between(-180, 180), strength: rng.between(0, 100), spin: rng.between(-25, 25) }
}

type Move = skim | whip | tow | fling | pour | add_plate | take_away

fn make(move: Move, edit kitchen: Kitchen, edit rng: Rng) {
  index = rng.below(kitchen.plates.size)
  match move {
    :skim => if kitchen.plates[index].can_be_skimmed() {
      kitchen.skim(index, any_shot(edit rng).motion())
    }
    :whip => if edit kitchen.top.towel is some(towel) { towel.whip() }
    :tow => if edit kitchen.top.towel is some(towel) { towel.pull_to(any_spot(edit rng)) }
    :fling => {
      kitchen.grab(
        index,
        kitchen.plates[index].center + polar(rng.float() * 11.0, rng.float() * 6.3),
      )
      kitchen.lead_to(index, any_spot(edit rng))
      take_steps(edit kitchen, rng.below(240))
      kitchen.let_go(index)
    }
    :pour => {
      liquid = Liquid.all[rng.below(Liquid.all.size)]
      kitchen.top.spills.pour(liquid, any_spot(edit rng), any_spot(edit rng), 4.5)
    }
    :add_plate => if kitchen.free_spot() is some(spot) {
      kitchen.add_plate(Dish.all[kitchen.plates_added % Dish.all.size], spot)
    }
    // One is left for the next move.
    :take_away => if kitchen.plates.size > 1 {
      _ = kitchen.take_away(copy kitchen.plates[index].center)
    }
  }
}

test "after any moves on any ticket, all is at rest within five seconds of the plates and towel" (
  order: Order,
  moves: [Move; 6],
  seed: u32,
) {
  set_time_limit(2m)
  expect_rest_after(moves, set_up(order), seed)
}

test "on any written ticket, however crowded, all is at rest within five seconds of the plates" (
  moves: [Move; 4],
  seed: u32,
) {
  set_time_limit(5m)
  expect_rest_after(moves, cooking.set_up(any_layout(seed)), seed)
}

fn expect_rest_after(moves: [Move], take kitchen: Kitchen, seed: u32) {
  var rng = random.new(seed)
  for move in moves {
    make(move, edit kitchen, edit rng)

    // A cook doesn't always wait for the last move to play out.
    if rng.chance(0.7) {
      expect_rest(edit kitchen)
    } else {
      take_steps(edit kitchen, rng.below(240))
    }
  }

  expect_rest(edit kitchen)
}

// Few heaps are slow to settle, so this makes many, by hard skims down the counter.
test "however peas are heaped, they're at rest within five seconds of their plate" (seed: u32) {
  set_time_limit(2m)
  var rng = random.new(seed)
  for _ in 0..20 {
    var kitchen = set_up(:dry_run)
    shot = Shot {
      aim: rng.between(-45, 10),
      strength: rng.between(60, 90),
      spin: rng.between(-25, 25),
    }

    kitchen.skim(0, shot.motion())
    expect_rest(edit kitchen)
  }
}

// These were among the slowest to settle, of three quarters of a million skims.
test "a heap that gives way late still rolls, and is at rest in time" {
  for (aim, strength, spin) in [(-73, 56, 6), (-7, 74, -18), (-22, 74, 7), (-29, 77, -10)] {
    var kitchen = set_up(:dry_run)
    kitchen.skim(0, Shot { aim, strength, spin }.motion())
    expect_rest(edit kitchen)
  }
}

// The proofs about energy stop at these limits.
test "every ticket has pots that the proofs cover, and no fling or whip nears the most energy" (
  order: Order,
  goals: [(u8, u8); 12],
) {
  expect_within_proofs(set_up(order), goals)
}

test "any written ticket has pots that the proofs cover, and no fling or whip nears the most energy" (
  seed: u32,
  goals: [(u8, u8); 12],
) {
  set_time_limit(2m)
  expect_within_proofs(cooking.set_up(any_layout(seed)), goals)
}

fn expect_within_proofs(take kitchen: Kitchen, goals: [(u8, u8)]) {
  expect kitchen.pots.size <= 4 and kitchen.pots.all(pot => 0.0 <= pot.radius <= 1000.0)
  kitchen.grab(0, kitchen.plates[0].center + xy(0.0, 10.9))
  for (x, y) in goals {
    kitchen.lead_to(0, xy(F64(x), F64(y) / 3.0))
    if edit kitchen.top.towel is some(towel) { towel.whip() }
    for _ in 0..40 {
      _ = kitchen.step()
      expect kitchen.plates.sum(plate => plate.motion.energy()) < most_energy / 10.0
    }
  }
}
