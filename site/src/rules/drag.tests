import random
import ./vector { polar, xy }

// Where the browser says that the pointer is, and when. A drag's first report is its press.
data Sighting { spot: Vector, time: F64 }

fn count_moves(path: [Sighting]) -> Int {
  var drag = Drag(path[0].spot, path[0].time), moves = 0
  for seen in path {
    if drag.go_to(seen.spot, seen.time) { moves += 1 }
  }

  moves
}

// The README's rule, worked out by looking back over the whole path at each spot.
fn model_moves(path: [Sighting]) -> Int {
  var visits = [path[0]].list()
  for seen in path {
    if seen.spot != visits[visits.size - 1].spot { visits.push(seen) }
  }

  first = visits.find_where(seen => gap(seen, visits[0]) >= 0.8) else return 0
  var moves = 1, began = visits[0], counted_at = first, restarted_at = first
  for now in first + 1..visits.size {
    pauses = indexes(restarted_at, now).filter(i => visits[i + 1].time - visits[i].time >= 500.0)
    farthest = visits[counted_at..now].min_by(seen => -gap(seen, began)) else panic("no visits")
    if pauses.first() is some(pause) and gap(visits[now], visits[pause]) > 3.0 {
      // Since its last pause, the pointer may have been counted for turning back.
      if pauses.any(i => i >= counted_at) { moves += 1 }
      began = visits[pause]
      counted_at = now
      restarted_at = now
    } else if gap(farthest, began) - gap(visits[now], began) > 20.0 {
      moves += 1
      began = farthest
      counted_at = now
    }
  }

  moves
}

fn gap(one: Sighting, other: Sighting) -> F64 {
  (x, y) = (one.spot.x - other.spot.x, one.spot.y - other.spot.y)
  (x * x + y * y).sqrt()
}

fn indexes(from: Int, to: Int) -> List<Int> { List.filled_by(to - from, i => from + i) }

// Steps and waits fall on each limit and on both sides of it. Half of the drags keep to one line,
// where the distances are exact.
fn random_path(seed: Int) -> List<Sighting> {
  steps = [0.0, 0.5, 1.0, 1.5, 2.0, 3.0, 3.5, 10.0, 19.0, 20.0, 20.5, 45.0]
  waits = [0.0, 16.0, 16.0, 16.0, 250.0, 499.0, 500.0, 2000.0]
  var rng = random.new(seed), seen = Sighting { spot: xy(168.0, 56.0), time: 1000.0 }
  var path: List<Sighting> = [seen]
  keeps_to_a_line = rng.below(2) == 0
  for _ in 0..40 {
    way = if keeps_to_a_line {
      xy(F64(rng.below(2) * 2 - 1), 0.0)
    } else {
      polar(1.0, rng.float() * 6.3)
    }

    seen.spot += way * steps[rng.below(steps.size)]
    seen.time += waits[rng.below(waits.size)]
    path.push(seen)
  }

  path
}

test "all along any drag, the count of moves is the model's" (seed: u32) {
  for round in 0..20 {
    path = random_path(Int(seed) * 20 + round)
    for end in 1..=path.size { expect count_moves(path[..end]) == model_moves(path[..end]) }
  }
}
