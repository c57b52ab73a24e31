// Whatever can be on the counter: a break, one of the eight tickets, or one that a player wrote.
import ./kitchen { Kitchen }
import ./orders { Order }
import ./printed
import ./special/cooking
import ./special/layout { Layout }
import ./special/link { Shared }

pub type Ticket = printed(Order) | writing | cooking(Layout) | linked(Shared)

pub const on_a_break = Ticket.printed(:on_a_break)

// Nothing is in play while a ticket is being written.
pub fn Ticket.set_up(self) -> Kitchen {
  claim result.plates.size <= 12

  match self {
    :printed(order) => printed.set_up(order)
    :writing => Kitchen()
    :cooking(layout) => cooking.set_up(layout)
    :linked(shared) => cooking.set_up(shared.layout)
  }
}

pub fn Ticket.brief(self) -> Str {
  if self is :printed(order) { order.brief } else { "Stop a plate wholly inside each lamp's ring." }
}

pub fn Ticket.shows_landing(self) -> Bool { self is :printed(order) and order.shows_landing() }

// The one that the slip offers next, unless that's a break.
pub fn Ticket.next(self) -> Ticket? {
  :printed(order) = self else return none
  :printed(try order.next())
}
