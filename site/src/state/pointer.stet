// What a press, a drag and a release on the counter do.
import ../rules/shot { Shot }
import ../rules/vector { Vector }
import ./aim
import ./play

// `before` is the shot to go back to if the pull is called off.
pub type Gesture = pulling(from: Vector, before: Shot, is_taut: Bool)

// Only the pointer that began a gesture can go on with it, so a second finger does no harm.
data Press { id: Int, gesture: Gesture }

var press: Press? = none

pub live gesture = @press?.gesture

pub fn down(id: Int, spot: Vector) {
  if @press is not none { return }
  index = play.world.plate_at(spot) else return
  aim.pick(index)
  @press = Press { id, gesture: :pulling(spot, aim.next, false) }
}

pub fn move(id: Int, spot: Vector) {
  held = @press else return
  if held.id != id { return }
  match held.gesture {
    :pulling(from, before, _) => {
      pulled = aim.next.pulled(spot - from)
      aim.set(pulled else Shot { ..before, spin: aim.next.spin })
      @press = Press { id, gesture: :pulling(from, before, pulled is not none) }
    }
  }
}

pub fn up(id: Int) {
  if @press?.id != id { return }
  if @gesture is some(:pulling(_, _, true)) { aim.skim() }
  @press = none
}

pub fn cancel() {
  if @gesture is some(:pulling(_, before, _)) { aim.set(before) }
  @press = none
}

// A button that's let go in another window is never reported.
task cancel_on_blur {
  loop {
    await Window.wait_for(["blur"])
    cancel()
  }
}
