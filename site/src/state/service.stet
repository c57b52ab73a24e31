// Starting a ticket, which involves all the rest of the state.
import ../rules/ticket { Ticket }
import ./aim
import ./play
import ./pointer

// The shot is kept when a ticket is tried again, so that it can be adjusted.
pub fn start_over() {
  pointer.cancel()
  play.set_up(play.current)
  aim.forget_missing_plate()
}

pub fn start(ticket: Ticket) {
  pointer.choose(:skim)
  aim.reset(ticket)
  play.set_up(ticket)
}
