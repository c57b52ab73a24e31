// What a press, a drag and a release on the counter do.
import ../rules/drag { Drag }
import ../rules/shot { Shot }
import ../rules/spills { Liquid }
import ../rules/vector { Vector }
import ./aim
import ./notice
import ./play
import ./special
import ./writing { Pen }

pub table Tool | label: Str  | liquid: Liquid? | hint: Str {
  skim         | "Skim"      | none            | "Pull a plate back and let go. Or drag the towel: slowly to tow, fast to whip."
  fling        | "Fling"     | none            | "Drag a plate and let go on the move. Take it by the rim to set it spinning."
  sponge       | "Sponge"    | none            | "Drag to wipe the steel dry."
  take_away    | "Take away" | none            | "Press a plate or its shards to take it away. Its peas stay behind."
  water        | "Water"     | :water          | "Drag to spill water. A plate with one side in it is shouldered away."
  oil          | "Oil"       | :oil            | "Drag to spill oil. A plate glides a long way on it."
  sauce        | "Sauce"     | :sauce          | "Drag to spill sauce. It's tacky, and drags a plate to a stop."
}

pub type Gesture =
  // `before` is the shot to go back to if the pull is called off.
  | pulling(index: Int, from: Vector, before: Shot, is_taut: Bool)
  | flinging(index: Int)
  | towing(drag: Drag, to_center: Vector)
  | pouring(liquid: Liquid, last: Vector)
  | wiping(last: Vector)
  | writing(from: Vector, to: Vector)

// Only the pointer that began a gesture can go on with it, so a second finger does no harm.
data Press { id: Int, gesture: Gesture }

var press: Press? = none
pub var tool = Tool.skim

pub live gesture = @press?.gesture

// The change that letting go would make to the layout.
pub live pending = if @gesture is some(:writing(from, to)) {
  some(writing.pen.change(from, to))
} else {
  none
}

pub fn choose(choice: Tool) {
  cancel()
  notice.clear()
  @tool = choice
}

pub fn choose_pen(pen: Pen) {
  cancel()
  notice.clear()
  writing.choose(pen)
}

// `time` is when the event happened, in milliseconds.
pub fn down(id: Int, spot: Vector, time: F64) {
  // A pointer can only press twice if its release was lost.
  lose(id)
  if @press is not none or not play.is_open { return }
  notice.clear()
  begun = begin(spot, time) else return
  @press = Press { id, gesture: begun }
  move(id, spot, time)
}

fn begin(spot: Vector, time: F64) -> Gesture? {
  if play.is_writing { return :writing(spot, spot) }
  if @tool.liquid is some(liquid) { return :pouring(liquid, spot) }
  if @tool == :sponge { return :wiping(spot) }

  // The press does it all, so there's no gesture for a drag to go on with.
  if @tool == :take_away {
    play.take_away(spot)
    return none
  }

  if play.world.plate_at(spot) is some(index) {
    aim.pick(index)
    if @tool == :skim { return :pulling(index, spot, aim.next, false) }
    play.grab(index, spot)
    return :flinging(index)
  }

  towel = try play.world.top.towel
  if towel.area().has(spot) { :towing(Drag(spot, time), towel.center - spot) } else { none }
}

pub fn move(id: Int, spot: Vector, time: F64) {
  if @press is some(held) and held.id == id {
    @press = Press { id, gesture: go_on(held.gesture, spot, time) }
  }
}

fn go_on(current: Gesture, spot: Vector, time: F64) -> Gesture {
  match current {
    :pulling(index, from, before, _) => {
      pulled = aim.next.pulled(spot - from)
      aim.set(pulled else Shot { ..before, spin: aim.next.spin })
      :pulling(index, from, before, pulled is not none)
    }
    :flinging(index) => {
      play.lead_to(index, spot)
      current
    }
    :towing(so_far, to_center) => {
      var drag = so_far
      if drag.go_to(spot, time) { play.count_move() }
      if drag.has_moved { play.tow_to(spot + to_center) }
      :towing(drag, to_center)
    }
    :pouring(liquid, last) => {
      play.pour(liquid, last, spot)
      :pouring(liquid, spot)
    }
    :wiping(last) => {
      play.sponge(last, spot)
      :wiping(spot)
    }
    :writing(from, _) => :writing(from, spot)
  }
}

pub fn up(id: Int) {
  if @press?.id != id { return }
  if @gesture is some(:pulling(index, _, _, true)) { play.skim(index, aim.next) }
  if @pending is some(change) { special.make(change) }
  release()
}

// This pointer's release will never come, as when a context menu has taken it.
pub fn lose(id: Int) {
  if @press?.id == id { cancel() }
}

pub fn cancel() {
  if @gesture is some(:pulling(_, _, before, _)) { aim.set(before) }
  release()
}

// A whip takes the towel out of the hand, whose next twitch would otherwise pull it back for free.
pub fn whip() {
  if play.whip() and @gesture is some(:towing(_, _)) { release() }
}

fn release() {
  if @gesture is some(:flinging(index)) { play.let_go(index) }
  @press = none
}

// A button that's let go in another window is never reported.
task cancel_on_blur {
  loop {
    await Window.wait_for(["blur"])
    cancel()
  }
}
