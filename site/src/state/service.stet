// Starting a ticket, which involves all the rest of the state.
import ../rules/orders { Order }
import ./aim
import ./play
import ./pointer

// The shot is kept when a ticket is tried again, so that it can be adjusted.
pub fn start_over() {
  pointer.cancel()
  play.set_up(play.order)
  aim.forget_missing_plate()
}

pub fn start(order: Order) {
  pointer.choose(:skim)
  aim.reset(order)
  play.set_up(order)
}
