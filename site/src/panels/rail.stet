// The rail, which has a tab for each ticket.
import browser
import icons { Icon }
import widgets/tabs
import ../rules/orders { Order }
import ../rules/special/link
import ../rules/ticket { Ticket }
import ../state/links
import ../state/play
import ../state/progress
import ../state/screen
import ../state/special
import ../state/starting
import ./score { Rating }

// The id that the tabs widget gives to whichever tab is selected.
const chosen_tab = "tickets-tab"

pub view Rail() {
  live tickets = Order.all.map(order => Ticket.printed(order))
    + [:writing]
    + (if links.received is some(shared) { [:linked(shared)] } else { [] })

  task show_new_ticket {
    restart on play.current

    // After Back or Forward, the first draw is followed by a return to where the page last was.
    for _ in 0..2 { await next_draw() }
    Window.scroll_into_view(chosen_tab)
    Window.scroll("html", 0, 0)
  }

  // The window or a title can push the chosen tab out of sight. The page stays where it is then,
  // since the player may be using a control farther down.
  task follow_widths {
    loop {
      before = copy (screen.width, special.title)
      await until (screen.width, special.title) != before
      await next_draw()
      center_chosen_tab()
    }
  }

  <tabs.Tabs
    id="tickets"
    class="rail"
    aria-label="Tickets"
    items={@tickets}
    selected={if play.current is :cooking(_) { :writing } else { play.current }}
    on.select={starting.start(value)}
  >
    view label(ticket) {
      match ticket {
        :printed(order) => {
          <span class="title">{order.title}</span>
          if order == :on_a_break {
            <small>"free play"</small>
          } else {
            <Rating stars={progress.best(order.name)}/>
          }
        }
        :writing | :cooking(_) => {
          <WrittenTitle title={special.title}/>
          <span class="byline"><Icon name={icons.pencil}/><Rating stars={special.stars}/></span>
        }
        :linked(shared) => {
          <WrittenTitle title={shared.title}/>
          <span class="byline">
            <Icon name={icons.link}/>
            <Rating stars={progress.best(link.write(shared))}/>
          </span>
        }
      }
    }
  </tabs.Tabs>
}

fn center_chosen_tab() {
  rail = document.element("#tickets")
  rail.scroll_by(left: middle(document.element("#{chosen_tab}")) - middle(rail))
}

fn middle(element: Element) -> F64 {
  box = element.get_bounding_client_rect()
  box.x + box.width / 2.0
}

view WrittenTitle(title: Str) {
  <bdi class="title written">
    {if title.is_blank() { "Untitled" } else { title }}
  </bdi>
}
