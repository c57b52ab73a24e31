import random
import ./vector { polar, xy }

fn count_moves(path: [Sighting]) -> Int {
  var drag = Drag(path[0].spot, path[0].time), moves = 0
  for seen in path {
    if drag.go_to(seen.spot, seen.time) { moves += 1 }
  }

  moves
}

// The README's rule, worked out by looking back over the whole path at each spot.
fn model_moves(path: [Sighting]) -> Int {
  var visits = [path[0]].list()
  for seen in path {
    if seen.spot != visits[visits.size - 1].spot { visits.push(seen) }
  }

  first = visits.find_where(seen => gap(seen, visits[0]) >= 0.8) else return 0
  var moves = 1, began = visits[0], counted_at = first, restarted_at = first
  for now in first + 1..visits.size {
    pauses = indexes(restarted_at, now).filter(i => visits[i + 1].time - visits[i].time >= 500.0)
    farthest = visits[counted_at..now].min_by(seen => -gap(seen, began)) else panic("no visits")
    if pauses.first() is some(pause) and gap(visits[now], visits[pause]) > 3.0 {
      // Since its last pause, the pointer may have been counted for turning back.
      if pauses.any(i => i >= counted_at) { moves += 1 }
      began = visits[pause]
      counted_at = now
      restarted_at = now
    } else if gap(farthest, began) - gap(visits[now], began) > 20.0 {
      moves += 1
      began = farthest
      counted_at = now
    }
  }

  moves
}

fn gap(one: Sighting, other: Sighting) -> F64 {
  (x, y) = (one.spot.x - other.spot.x, one.spot.y - other.spot.y)
  (x * x + y * y).sqrt()
}

fn indexes(from: Int, to: Int) -> List<Int> { List.filled_by(to - from, i => from + i) }

// Steps and waits fall on each limit and on both sides of it. Half of the drags keep to one line,
// where the distances are exact.
fn random_path(seed: Int) -> List<Sighting> {
  steps = [0.0, 0.5, 1.0, 1.5, 2.0, 3.0, 3.5, 10.0, 19.0, 20.0, 20.5, 45.0]
  waits = [0.0, 16.0, 16.0, 16.0, 250.0, 499.0, 500.0, 2000.0]
  var rng = random.new(seed), seen = Sighting { spot: xy(168.0, 56.0), time: 1000.0 }
  var path: List<Sighting> = [seen]
  keeps_to_a_line = rng.below(2) == 0
  for _ in 0..40 {
    way = if keeps_to_a_line {
      xy(F64(rng.below(2) * 2 - 1), 0.0)
    } else {
      polar(1.0, rng.float() * 6.3)
    }

    seen.spot += way * steps[rng.below(steps.size)]
    seen.time += waits[rng.below(waits.size)]
    path.push(seen)
  }

  path
}

test "all along any drag, the count of moves is the model's" (seed: u32) {
  for round in 0..20 {
    path = random_path(Int(seed) * 20 + round)
    for end in 1..=path.size { expect count_moves(path[..end]) == model_moves(path[..end]) }
  }
}

// The moves in a drag along a line from 0. Each leg is a wait in milliseconds, and then a place.
fn moves_along(legs: [(Int, F64)]) -> Int {
  var path: List<Sighting> = [Sighting { spot: xy(0.0, 0.0), time: 0.0 }], time = 0.0
  for (wait, x) in legs {
    time += F64(wait)
    path.push(Sighting { spot: xy(x, 0.0), time })
  }

  count_moves(path)
}

test "holding the towel before the first move isn't a pause" {
  expect moves_along([(2000, 0.7)]) == 0
  expect moves_along([(2000, 0.7), (2000, 0.8), (16, 60.0)]) == 1
}

test "starting again takes half a second's pause, and then more than 3 cm from where that was" {
  expect moves_along([(0, 40.0), (499, 90.0)]) == 1
  expect moves_along([(0, 40.0), (500, 43.0), (500, 37.0), (500, 40.0)]) == 1
  expect moves_along([(0, 40.0), (500, 43.0), (500, 43.1)]) == 2
  expect moves_along([(0, 40.0), (300, 40.0), (300, 43.1)]) == 2
}

test "turning back takes more than 20 cm, and the new move begins at the farthest spot" {
  expect moves_along([(0, 60.0), (0, 40.0), (0, 60.0), (0, 40.0)]) == 1
  expect moves_along([(0, 60.0), (0, 39.9)]) == 2
  expect moves_along([(0, 60.0), (0, 35.0), (0, 56.0)]) == 3
}

// From the pause at 41, 55 is no nearer than 30 was. From the farthest spot, it would be 25 nearer.
test "a movement that does both counts once, as starting again, however often it's reported" {
  for legs in [[(500, 30.0)].list(), [(500, 39.5), (16, 38.5), (16, 37.5), (16, 30.0)].list()] {
    expect moves_along([(0, 60.0), (0, 41.0)].list() + legs) == 2
    expect moves_along([(0, 60.0), (0, 41.0)].list() + legs + [(16, 55.0)].list()) == 2
  }

  expect moves_along([(0, 60.0), (0, 41.0), (500, 39.5)]) == 2
  expect moves_along([(0, 60.0), (0, 41.0), (500, 39.5), (500, 30.0)]) == 3
}

test "a crawl that takes an hour is one move" {
  expect moves_along(List.filled_by(9000, i => (400, F64(i) * 0.02))) == 1
}
