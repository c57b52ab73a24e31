// The title of the player's own ticket, and its link.
import ../state/links
import ../state/special

pub view SpecialPanel() {
  <section class="panel" aria-label="Your ticket">
    <TitleField/>
    <Sharing/>
  </section>
}

pub view Sharing() {
  <button class="small" disabled={links.sendable is none} on.click={links.copy_link()}>
    "Copy link"
  </button>
  <div class="copied">
    <span role="status">
      if links.copied is some(copied) {
        if copied.is_on_clipboard { "Copied" } else { "Copy this" }
      }
    </span>
    if links.copied is some(copied) {
      <input id="link" readonly aria-label="Link" value={copied.address}/>
    }
  </div>
}

// What's refused stays in the field while it has the focus, since a title is often emptied on the
// way to a new one.
view TitleField() {
  var refused: Text? = none

  <label>
    "Title"
    <input
      dir="auto"
      autocomplete="off"
      aria-invalid={@refused is not none}
      value={@refused else special.title}
      on.input={@refused = if special.rename(value) { none } else { some(value) }}
      on.blur={@refused = none}
    />
  </label>
}
