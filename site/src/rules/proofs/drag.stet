// One straight, unbroken drag is one move, however long or slow it is.
part of drag

// Where the browser says that the pointer is, and when. A path's first sighting is its press.
pub data Sighting { spot: Vector, time: F64 }

// The drag at the end of the path, and the moves that it has cost.
spec fn followed(path: [Sighting]) -> (Drag, Int) {
  require path.size > 0

  seen = path[path.size - 1]
  if path.size == 1 { return (Drag(seen.spot, seen.time), 0) }
  (before, moves) = followed(path[..path.size - 1])
  (drag, cost) = moved_on(before, seen)
  (drag, moves + cost)
}

spec fn moved_on(before: Drag, seen: Sighting) -> (Drag, Int) {
  var drag = before
  cost = if drag.go_to(seen.spot, seen.time) { 1 } else { 0 }
  (drag, cost)
}

spec fn reach(path: [Sighting], at: Int) -> F64 { path[at].spot.distance_to(path[0].spot) }

// The pointer always moves on within half a second, and never comes over 20 cm back toward the
// press.
spec fn is_unbroken(path: [Sighting]) -> Bool {
  every now in 1..path.size {
    path[now].spot != path[now - 1].spot
      and (now == 1 or path[now].time - path[now - 1].time < 500.0)
      and every earlier in 0..now { reach(path, earlier) - reach(path, now) <= 20.0 }
  }
}

pub proof fn an_unbroken_drag_is_one_move(path: [Sighting]) {
  require path.size > 0, is_unbroken(path)

  spec has_set_off = any at in 1..path.size { reach(path, at) >= 0.8 }
  claim followed(path).1 == if has_set_off { 1 } else { 0 }

  // The induction needs these too.
  spec drag = followed(path).0
  claim drag.has_moved == has_set_off and drag.paused_at is none
  claim identical(drag.start, path[0].spot)
  claim any seen in path { identical(drag.farthest, seen.spot) }
  claim identical(Sighting { spot: drag.spot, time: drag.arrived_at }, path[path.size - 1])

  if path.size > 1 {
    last = path.size - 1
    an_unbroken_drag_is_one_move(path[..last])
    before = followed(path[..last]).0
    prove before.farthest.distance_to(before.start) - reach(path, last) <= 20.0
    carries_on(before, path[last])
  }
}

proof fn carries_on(before: Drag, seen: Sighting) {
  require before.paused_at is none, seen.spot != before.spot
  require not before.has_moved or seen.time - before.arrived_at < 500.0
  require before.farthest.distance_to(before.start) - seen.spot.distance_to(before.start) <= 20.0

  spec after = moved_on(before, seen).0
  claim after.has_moved == (before.has_moved or seen.spot.distance_to(before.start) >= 0.8)
  claim moved_on(before, seen).1 == if after.has_moved and not before.has_moved { 1 } else { 0 }
  claim after.paused_at is none and identical(after.start, before.start)
  claim identical(after.farthest, before.farthest) or identical(after.farthest, seen.spot)
  claim identical(Sighting { spot: after.spot, time: after.arrived_at }, seen)
}
