// The keyboard. Everything is on a letter, which leaves Space and the arrows to the controls.
import widgets/shortcuts { Command }
import ./aim
import ./play
import ./pointer
import ./starting

pub type Action =
  | left
  | right
  | harder
  | softer
  | spin_left
  | spin_right
  | fire
  | next_plate
  | whip
  | slow
  | start_over
  | help

// These go on while their key is held, and the rest act once.
fn Action.repeats(self) -> Bool {
  self is :left | :right | :harder | :softer | :spin_left | :spin_right
}

pub const commands: List<Command<Action>> = [
  Command { id: :left, label: "Aim left", keys: "a" },
  Command { id: :right, label: "Aim right", keys: "d" },
  Command { id: :harder, label: "Harder", keys: "w" },
  Command { id: :softer, label: "Softer", keys: "s" },
  Command { id: :spin_left, label: "Spin counterclockwise", keys: "q" },
  Command { id: :spin_right, label: "Spin clockwise", keys: "e" },
  Command { id: :fire, label: "Skim the plate", keys: "f" },
  Command { id: :next_plate, label: "Next plate", keys: "n" },
  Command { id: :whip, label: "Whip the towel", keys: "t" },
  Command { id: :slow, label: "Slow motion", keys: "m" },
  Command { id: :start_over, label: "Start over", keys: "r" },
  Command { id: :help, label: "Help", keys: "?" },
]

var listener = shortcuts.Listener()
pub var shows_help = false

pub fn show_help(is_shown: Bool) { @shows_help = is_shown }

pub fn hear(event: KeyEvent) {
  if event.key == "Escape" and not event.repeat { pointer.cancel() }
  chosen = @listener.press(event, commands) else return
  if event.repeat and not chosen.repeats() { return }
  match chosen {
    :left => aim.nudge(degrees: -1)
    :right => aim.nudge(degrees: 1)
    :harder => aim.nudge(strength: 1)
    :softer => aim.nudge(strength: -1)
    :spin_left => aim.nudge(spin: -1)
    :spin_right => aim.nudge(spin: 1)
    :fire => aim.skim()
    :next_plate => pick_next()
    :whip => pointer.whip()
    :slow => play.toggle_slow_motion()
    :start_over => starting.start_over()
    :help => show_help(true)
  }
}

// A pull belongs to the plate that it began on.
fn pick_next() {
  pointer.cancel()
  aim.pick_next()
}
