// A towel that lies on the counter, under any plates. It goes wherever it's pulled.
import ./counter { Area, worktop }
import ./vector { Vector, xy }

pub const length = 58.0
pub const width = 36.0

// The towel closes this much of the gap to the hand each second, up to its top speed. It takes a
// moment to reach that speed, which smooths over the jumps that a pointer moves in.
const eagerness = 23.0
const pickup = 92.0
const top_speed = 1100.0

pub type Towel { pub readonly center: Vector, pub readonly velocity: Vector, goal: Vector }

pub fn Towel.new(center: Vector) -> Towel { Towel { center, velocity: Vector {}, goal: center } }

pub fn Towel.area(self) -> Area {
  Area {
    left: @center.x - length / 2.0,
    top: @center.y - width / 2.0,
    right: @center.x + length / 2.0,
    bottom: @center.y + width / 2.0,
  }
}

pub fn Towel.is_still(self) -> Bool {
  // A towel that's about to be pulled away isn't still, so a ticket waits for it.
  claim result == (@velocity == Vector {} and @center.x == @goal.x and @center.y == @goal.y)

  @velocity.is_zero() and @center == @goal
}

// Its middle stays on the counter, so that there's always something to take hold of.
pub fn Towel.pull_to(edit self, goal: Vector) {
  @goal = Area { ..worktop, top: width / 2.0 }.nearest(goal)
}

// Snatches it well clear of where it was, toward the end of the counter that has more room.
pub fn Towel.whip(edit self) {
  way = if @center.x <= counter.length / 2.0 { 1.0 } else { -1.0 }
  @pull_to(@center + xy(way * 1.5 * length, 0.0))
}

pub fn Towel.advance(edit self, seconds: F64) {
  gap = @goal - @center
  if gap.length() < 0.01 and @velocity.length() < 0.5 {
    @center = @goal
    @velocity = Vector {}
  } else {
    @velocity += ((gap * eagerness).limited_to(top_speed) - @velocity) * (pickup * seconds)
    @center += @velocity * seconds
  }
}
