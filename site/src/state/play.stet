// The kitchen that's on screen, and the clock that runs it.
import ../rules/kitchen { tick }
import ../rules/orders { Goal, judge }
import ../rules/shot { Shot }
import ../rules/special/cooking { lamps }
import ../rules/special/link
import ../rules/spills { Liquid, pour_radius }
import ../rules/ticket { Ticket, on_a_break }
import ../rules/vector { Vector }
import ./notice
import ./progress
import ./sound
import ./special

const slow_rate = 0.25
const sponge_radius = 7.0

pub var current = on_a_break
pub var world = on_a_break.set_up()
pub var moves = 0
pub var is_slow = false

pub live is_at_rest = @world.is_at_rest()
pub live is_free_play = @current == on_a_break
pub live is_writing = @current is :writing

pub live goal = match @current {
  :printed(order) => order.goal()
  :writing => Goal { lamps: [], par: special.par }
  :cooking(layout) => Goal { lamps: lamps(layout.things), par: special.par }
  :linked(shared) => Goal { lamps: lamps(shared.layout.things), par: shared.par }
}

pub live verdict = judge(@goal, @world, @moves)

// Once a ticket has its verdict, nothing more can be moved.
pub live is_open = @verdict is :waiting

task send_out {
  restart on @verdict

  if @verdict is :served(score) {
    match @current {
      :printed(order) => progress.record(order.name, score.stars())
      :writing => {}
      :cooking(layout) => special.record(layout, score, @moves)
      :linked(shared) => progress.record(link.write(shared), score.stars())
    }

    sound.ring_bell()
  }
}

task run_clock {
  run while not @is_at_rest

  var last_frame = await Window.next_frame(), owed = 0.0
  loop {
    now = await Window.next_frame()

    // A hidden tab gets no frames, so a long gap counts as a short one.
    owed += min(now - last_frame, 50.0) / 1000.0 * (if @is_slow { slow_rate } else { 1.0 })
    last_frame = now
    var steps = 0
    while owed >= tick {
      owed -= tick
      steps += 1
    }

    for noise in @world.run(steps) { sound.hear(noise) }
  }
}

pub fn toggle_slow_motion() { @is_slow = not @is_slow }

pub fn set_up(ticket: Ticket) {
  @current = ticket
  @world = ticket.set_up()
  @moves = 0
}

pub fn count_move() {
  if @is_open { @moves += 1 }
}

// A plate that's still moving is left alone, so a double click doesn't push it twice.
pub fn skim(index: Int, shot: Shot) {
  if not @is_open or not @world.plates[index].can_be_skimmed() { return }
  count_move()
  @world.skim(index, shot.motion())
}

pub fn grab(index: Int, spot: Vector) { @world.grab(index, spot) }
pub fn lead_to(index: Int, goal: Vector) { @world.lead_to(index, goal) }
pub fn let_go(index: Int) { @world.let_go(index) }

pub fn tow_to(goal: Vector) {
  if @is_open and edit @world.top.towel is some(towel) { towel.pull_to(goal) }
}

// Returns false if it's refused.
pub fn whip() -> Bool {
  if not @is_open or not @world.top.is_still() { return false }
  edit towel = @world.top.towel else return false
  towel.whip()
  @moves += 1
  true
}

pub fn pour(liquid: Liquid, from: Vector, to: Vector) {
  @world.top.spills.pour(liquid, from, to, pour_radius)
}

pub fn sponge(from: Vector, to: Vector) { @world.top.spills.sponge(from, to, sponge_radius) }

pub live can_add_plate = @is_free_play and @world.next_spot() is not none

pub fn add_plate() {
  if @is_free_play { @world.add_next_plate() }
}

pub fn take_away(spot: Vector) {
  if @is_free_play and @world.take_away(spot) == :still_moving {
    notice.show("A plate that's still moving can't be taken away.")
  }
}
