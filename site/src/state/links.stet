// The link to the player's own ticket, and the ticket in a link that they've opened.
import browser
import router
import ../rules/special/link { Shared }
import ../rules/ticket { on_a_break }
import ./notice
import ./special
import ./starting

// What Copy link last did.
pub data Copied { ticket: Shared, address: Text, is_on_clipboard: Bool }

pub var received: Shared? = none
var latest: Copied? = none

pub live sendable = link.to_share(special.kept)

// A link is shown only while it's still the ticket's.
pub live copied = if @latest?.ticket == @sendable { @latest } else { none }

pub action copy_link() {
  restart if running

  ticket = copy @sendable else return
  address = "{window.origin}{window.location.pathname}#{link.write(ticket)}"
  is_on_clipboard = await Clipboard.write(address)
  @latest = Copied { ticket, address, is_on_clipboard }
  await next_draw()
  Window.scroll_into_view("link")
}

task follow_address {
  restart on router.fragment()

  // Going again to the address that's already open changes nothing, and only this event tells of
  // it.
  while not router.fragment().is_empty() {
    open(router.fragment())
    await Window.wait_for(["popstate"])
  }
}

fn open(code: Str) {
  @received = link.read(code)
  if @received is some(shared) {
    starting.start(:linked(shared))
  } else {
    starting.start(on_a_break)
    notice.show("The link's ticket couldn't be opened. It may have been cut short.")
  }
}
