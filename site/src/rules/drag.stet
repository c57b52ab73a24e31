// How many moves one drag of the towel is. Times are in milliseconds of real time.
import ./vector { Vector }

// A press on the towel isn't a move until it has gone this far.
const slack = 0.8

pub type Drag { start: Vector, pub readonly has_moved: Bool = false }

pub fn Drag.new(spot: Vector, _time: F64) -> Drag { Drag { start: spot } }

// Follows the pointer to its next spot, and returns whether that costs a move.
pub fn Drag.go_to(edit self, spot: Vector, _time: F64) -> Bool {
  if @has_moved { return false }
  @has_moved = spot.distance_to(@start) >= slack
  @has_moved
}
