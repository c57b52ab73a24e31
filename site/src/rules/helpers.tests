// What the tests of the rules share.
import ./kitchen { Kitchen, Noise }
import ./motion { Motion }
import ./shot { Shot }
import ./vector { xy }

// Any direction, in whole degrees.
pub type Heading = Int where 0 <= it < 360

// Half a minute of steps. No test waits longer, so a restless kitchen fails it and doesn't hang it.
pub const longest_wait = 240 * 30

pub fn eastward(speed: F64, spin: F64 = 0.0) -> Motion { Motion { velocity: xy(speed, 0.0), spin } }

// Unlike `Kitchen.run`, this goes on when all is at rest.
pub fn take_steps(edit kitchen: Kitchen, count: Int) {
  for _ in 0..count { _ = kitchen.step() }
}

pub fn step_until(edit kitchen: Kitchen, is_done: fn(Kitchen) -> Bool) {
  for _ in 0..longest_wait {
    if is_done(kitchen) { return }
    _ = kitchen.step()
  }

  panic("the kitchen never got there")
}

// Runs the kitchen until all is at rest, and returns what was heard.
pub fn settle(edit kitchen: Kitchen) -> List<Noise> {
  noises = kitchen.run(longest_wait)
  expect kitchen.is_at_rest()
  noises
}

// The kitchen seven seconds after one skim of its first plate, by when it has to be at rest.
pub fn after_skim(take kitchen: Kitchen, aim: Int, strength: Int, spin: Int) -> Kitchen {
  kitchen.skim(0, Shot { aim, strength, spin }.motion())
  take_steps(edit kitchen, 240 * 7)
  expect kitchen.is_at_rest()
  kitchen
}
