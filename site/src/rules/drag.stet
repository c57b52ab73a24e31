// How many moves one drag of the towel is. Times are in milliseconds of real time.
import ./vector { Vector }

part proofs/drag

// A press on the towel isn't a move until it has gone this far.
const slack = 0.8

// A pointer starts again when it has been still for this long, and then strays from that spot by
// more than this.
const shortest_pause = 500.0
const free_stray = 3.0

// It turns back when it has come nearer to where its move began by more than this.
const free_recoil = 20.0

pub type Drag {
  pub readonly has_moved: Bool = false,
  // Where this move began, and the spot at which it was farthest from there.
  start: Vector,
  farthest: Vector,
  // Where the pointer is, and when it got there.
  spot: Vector,
  arrived_at: F64,
  // Where it paused, until it has strayed from there.
  paused_at: Vector? = none,
  has_turned_since_pause: Bool = false,
}

pub fn Drag.new(spot: Vector, time: F64) -> Drag {
  Drag { start: spot, farthest: spot, spot, arrived_at: time }
}

// Follows the pointer to its next spot, and returns whether that costs a move.
pub fn Drag.go_to(edit self, spot: Vector, time: F64) -> Bool {
  // A pause alone costs nothing, and the towel never sets off for free.
  claim if spot == old @spot { not result and identical(self, old self) }
  claim @has_moved == (old @has_moved or result)

  // A browser also reports a pointer that has only pressed harder, and that's still a pause.
  if spot == @spot { return false }
  if @has_moved and time - @arrived_at >= shortest_pause {
    if @paused_at is none { @paused_at = @spot }
    @has_turned_since_pause = false
  }

  @spot = spot
  @arrived_at = time
  reach = spot.distance_to(@start)
  if reach > @farthest.distance_to(@start) { @farthest = spot }

  if not @has_moved {
    @has_moved = reach >= slack
    return @has_moved
  }

  if @paused_at is some(pause) and spot.distance_to(pause) > free_stray {
    @begin_move(pause)
    @paused_at = none

    // A movement that does both counts once, even if it's seen to turn back a moment sooner.
    return not @has_turned_since_pause
  }

  if @farthest.distance_to(@start) - reach > free_recoil {
    @begin_move(@farthest)
    @has_turned_since_pause = true
    return true
  }

  false
}

fn Drag.begin_move(edit self, start: Vector) {
  @start = start
  @farthest = @spot
}
