// Scrolling the page and the rail, so that the ticket in play can be seen.
//
// This rests on two things that Stet doesn't document, which are marked below. A new version of
// Stet could change either, and scrolling.tests would then fail.
import browser
import ../state/play
import ../state/screen
import ../state/special

// rail.stet gives its tabs the id "tickets". The tabs widget then gives this id to whichever tab is
// selected, though Stet doesn't document that.
const chosen_tab = "tickets-tab"

// It draws nothing. It's a view so that its tasks run just while the rail is on the page.
pub view KeepTicketInSight() {
  task show_new_ticket {
    restart on play.current

    // After Back or Forward, the page is put back where it last was, just after the first draw. So
    // this waits for one more. Stet doesn't document that timing.
    for _ in 0..2 { await next_draw() }
    Window.scroll_into_view(chosen_tab)
    Window.scroll("html", 0, 0)
  }

  // The window or a title can push the chosen tab out of sight. The page stays where it is then,
  // since the player may be using a control farther down.
  task follow_widths {
    loop {
      before = copy (screen.width, special.title)
      await until (screen.width, special.title) != before
      await next_draw()
      center_chosen_tab()
    }
  }
}

fn center_chosen_tab() {
  rail = document.element("#tickets")
  rail.scroll_by(left: middle(document.element("#{chosen_tab}")) - middle(rail))
}

fn middle(element: Element) -> F64 {
  box = element.get_bounding_client_rect()
  box.x + box.width / 2.0
}
