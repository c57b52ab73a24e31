// The tools for writing a ticket.
import icons { Icon }
import ../state/pointer
import ../state/special
import ../state/starting
import ../state/writing { Pen }

pub view PenPanel() {
  <section class="panel" aria-label="Writing tools">
    for pen in Pen.all {
      <button
        class="ghost small pen-{pen.name}"
        aria-pressed={writing.pen == pen}
        on.click={pointer.choose_pen(pen)}
      >
        match pen {
          :peas | :custard | :ravioli => <Icon name={icons.circle_dot}/>
          :lamp => <Icon name={icons.lamp_ceiling}/>
          :pot => <Icon name={icons.cooking_pot}/>
          :towel => <Icon name={icons.rectangle_horizontal}/>
          :water | :oil | :sauce => <Icon name={icons.droplet}/>
          :move => <Icon name={icons.hand}/>
          :remove => <Icon name={icons.eraser}/>
        }
        {pen.label}
      </button>
    }
    <button class="small" disabled={not special.can_undo} on.click={special.take_back()}>
      "Undo"
    </button>
    <button class="small" on.click={special.make(:clear)}>"Clear"</button>
    <button class="primary small" on.click={starting.cook()}>"Cook it"</button>
  </section>
}
