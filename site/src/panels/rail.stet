// The rail, which has a tab for each ticket.
import icons { Icon }
import widgets/tabs
import ../rules/orders { Order }
import ../rules/special/link
import ../rules/ticket { Ticket }
import ../state/links
import ../state/play
import ../state/progress
import ../state/special
import ../state/starting
import ./score { Rating }
import ./scrolling { KeepTicketInSight }

pub view Rail() {
  live tickets = Order.all.map(order => Ticket.printed(order))
    + [:writing]
    + (if links.received is some(shared) { [:linked(shared)] } else { [] })

  <KeepTicketInSight/>
  <tabs.Tabs
    id="tickets"
    class="rail"
    aria-label="Tickets"
    items={@tickets}
    selected={if play.current is :cooking(_) { :writing } else { play.current }}
    on.select={starting.start(value)}
  >
    view label(ticket) {
      match ticket {
        :printed(order) => {
          <span class="title">{order.title}</span>
          if order == :on_a_break {
            <small>"free play"</small>
          } else {
            <Rating stars={progress.best(order.name)}/>
          }
        }
        :writing | :cooking(_) => {
          <WrittenTitle title={special.title}/>
          <span class="byline"><Icon name={icons.pencil}/><Rating stars={special.stars}/></span>
        }
        :linked(shared) => {
          <WrittenTitle title={shared.title}/>
          <span class="byline">
            <Icon name={icons.link}/>
            <Rating stars={progress.best(link.write(shared))}/>
          </span>
        }
      }
    }
  </tabs.Tabs>
}

view WrittenTitle(title: Str) {
  <bdi class="title written">
    {if title.is_blank() { "Untitled" } else { title }}
  </bdi>
}
