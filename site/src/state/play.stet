// The kitchen that's on screen, and the clock that runs it.
import ../rules/kitchen { tick }
import ../rules/layouts
import ../rules/shot { Shot }

pub var world = layouts.on_a_break()

pub live is_at_rest = @world.is_at_rest()

task run_clock {
  run while not @is_at_rest

  var last_frame = await Window.next_frame(), owed = 0.0
  loop {
    now = await Window.next_frame()

    // A hidden tab gets no frames, so a long gap counts as a short one.
    owed += min(now - last_frame, 50.0) / 1000.0
    last_frame = now
    while owed >= tick {
      owed -= tick
      _ = @world.step()
    }
  }
}

pub fn skim(index: Int, shot: Shot) { @world.skim(index, shot.motion()) }

pub fn start_over() { @world = layouts.on_a_break() }
