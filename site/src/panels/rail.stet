// The rail of tickets, and the slip that comes back when one is over.
import icons { Icon }
import widgets/tabs
import ../rules/orders { Order, Score, Stars }
import ../rules/special/link
import ../rules/ticket { Ticket, on_a_break }
import ../state/links
import ../state/play
import ../state/progress
import ../state/service
import ../state/special

pub view Rail() {
  live tickets = Order.all.map(order => Ticket.printed(order))
    + [:writing]
    + (if links.received is some(shared) { [:linked(shared)] } else { [] })

  // A link or a slip can start a ticket at either end of the rail, which may be out of sight.
  task show_chosen_end {
    run while play.is_free_play or play.current is not :printed(_)
    restart on play.current, special.title

    await next_draw()
    Window.scroll("tickets", if play.is_free_play { 0 } else { 10_000 }, 0)
  }

  // On a phone, the writer may have scrolled down to the title, the link or Edit.
  task return_to_top {
    run while play.current is not :printed(_)
    restart on play.current

    await next_draw()
    Window.scroll_into_view("tickets")
  }

  <tabs.Tabs
    id="tickets"
    class="rail"
    aria-label="Tickets"
    items={@tickets}
    selected={if play.current is :cooking(_) { :writing } else { play.current }}
    on.select={service.start(value)}
  >
    view label(ticket) {
      match ticket {
        :printed(order) => {
          <span class="title">{order.title}</span>
          if order == :on_a_break {
            <small>"free play"</small>
          } else {
            <Rating stars={progress.best(order.name)}/>
          }
        }
        :writing | :cooking(_) => {
          <bdi class="title written">{special.title}</bdi>
          <span class="byline"><Icon name={icons.pencil}/><Rating stars={special.stars}/></span>
        }
        :linked(shared) => {
          <bdi class="title written">{shared.title}</bdi>
          <span class="byline">
            <Icon name={icons.link}/>
            <Rating stars={progress.best(link.write(shared))}/>
          </span>
        }
      }
    }
  </tabs.Tabs>
}

view Rating(stars: Stars) {
  <span class="rating" role="img" aria-label="{stars} of 3 stars">
    <b>{"★".repeat(stars)}</b>{"☆".repeat(3 - stars)}
  </span>
}

pub fn par_words() -> Text {
  if play.goal.par is some(par) { "par {par}" } else { "no par yet" }
}

pub fn moves_and_par() -> Text { "{play.moves.with_noun("move", "moves")}, {par_words()}" }

pub view Slip() {
  <div class="slip-place" role="status">
    match play.verdict {
      :waiting => {}
      :smashed => <div class="slip">
        <h2>"Eighty-six that"</h2>
        <p>"A plate went over the edge."</p>
        <button class="primary" autofocus on.click={service.start_over()}>"Try again"</button>
      </div>
      :served(score) => <Served score={score}/>
    }
  </div>
}

view Served(score: Score) {
  <div class="slip">
    <h2>"Service!"</h2>
    <Rating stars={score.stars()}/>
    <ul>
      <li>"✓ Under the lamp"</li>
      <li>
        if score.is_clean { "✓ Nothing spilled" } else { "✗ Food was spilled" }
      </li>
      <li>"{if score.is_quick { "✓" } else { "✗" }} {moves_and_par()}"</li>
    </ul>
    <div class="row">
      <button on.click={service.start_over()}>"Try again"</button>
      <button
        class="primary"
        autofocus
        on.click={service.start(play.current.next() else on_a_break)}
      >
        if play.current.next() is none { "Take a break" } else { "Next ticket" }
      </button>
    </div>
  </div>
}
