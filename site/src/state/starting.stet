// Starting a ticket, which involves all the rest of the state.
import ../rules/special/cooking { objection }
import ../rules/ticket { Ticket }
import ./aim
import ./notice
import ./play
import ./pointer
import ./special

// The shot is kept when a ticket is tried again, so that it can be adjusted.
pub fn start_over() {
  pointer.cancel()
  play.set_up(play.current)
  aim.forget_missing_plate()
}

pub fn start(ticket: Ticket) {
  pointer.choose(:skim)
  aim.reset(ticket)
  play.set_up(ticket)
}

pub fn cook() {
  match objection(special.layout) {
    some(why) => notice.show(why.sentence())
    none => start(:cooking(special.layout))
  }
}

task leave_stale_try {
  restart on special.layout

  if play.current is :cooking(layout) and layout != special.layout {
    start(:writing)
    notice.show("The layout was changed in another tab.")
  }
}
