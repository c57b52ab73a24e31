// The kitchen that's on screen, and the clock that runs it.
import ../rules/dish { Dish }
import ../rules/kitchen { tick }
import ../rules/layouts
import ../rules/shot { Shot }
import ../rules/spills { Liquid }
import ../rules/vector { Vector }

const slow_rate = 0.25
const pour_radius = 4.5
const sponge_radius = 7.0
const plates_on_the_shelf = 12

pub var world = layouts.set_up(:on_a_break)
pub var is_slow = false

pub live is_at_rest = @world.is_at_rest()

task run_clock {
  run while not @is_at_rest

  var last_frame = await Window.next_frame(), owed = 0.0
  loop {
    now = await Window.next_frame()

    // A hidden tab gets no frames, so a long gap counts as a short one.
    owed += min(now - last_frame, 50.0) / 1000.0 * (if @is_slow { slow_rate } else { 1.0 })
    last_frame = now
    while owed >= tick {
      owed -= tick
      _ = @world.step()
    }
  }
}

pub fn toggle_slow_motion() { @is_slow = not @is_slow }

pub fn start_over() { @world = layouts.set_up(:on_a_break) }

pub fn skim(index: Int, shot: Shot) { @world.skim(index, shot.motion()) }
pub fn grab(index: Int, spot: Vector) { @world.grab(index, spot) }
pub fn lead_to(index: Int, goal: Vector) { @world.lead_to(index, goal) }
pub fn let_go(index: Int) { @world.let_go(index) }

pub fn tow_to(goal: Vector) {
  if edit @world.top.towel is some(towel) { towel.pull_to(goal) }
}

pub fn whip() {
  if edit @world.top.towel is some(towel) { towel.whip() }
}

pub fn pour(liquid: Liquid, from: Vector, to: Vector) {
  @world.top.spills.pour(liquid, from, to, pour_radius)
}

pub fn sponge(from: Vector, to: Vector) { @world.top.spills.sponge(from, to, sponge_radius) }

pub live can_serve = @world.plates.size < plates_on_the_shelf and @world.free_spot() is not none

// The dishes take turns.
pub fn serve() {
  if @can_serve and @world.free_spot() is some(spot) {
    @world.serve(Dish.all[@world.plates.size % Dish.all.size], spot)
  }
}
