// The slip that comes back when a try is over.
import ../rules/orders { Score }
import ../rules/ticket { on_a_break }
import ../state/play
import ../state/starting
import ./score { Rating, moves_and_par }

pub view Slip() {
  <div class="slip-place" role="status">
    match play.verdict {
      :waiting => {}
      :smashed => <div class="slip">
        <h2>"Eighty-six that"</h2>
        <p>"A plate went over the edge."</p>
        <button class="primary" autofocus on.click={starting.start_over()}>"Try again"</button>
      </div>
      :served(score) => <Served score={score}/>
    }
  </div>
}

view Served(score: Score) {
  <div class="slip">
    <h2>"Service!"</h2>
    <Rating stars={score.stars()}/>
    <ul>
      <li>"✓ Under the lamp"</li>
      <li>
        if score.is_clean { "✓ Nothing spilled" } else { "✗ Food was spilled" }
      </li>
      <li>"{if score.is_quick { "✓" } else { "✗" }} {moves_and_par()}"</li>
    </ul>
    <div class="row">
      <button on.click={starting.start_over()}>"Try again"</button>
      <button
        class="primary"
        autofocus
        on.click={starting.start(play.current.next() else on_a_break)}
      >
        if play.current.next() is none { "Take a break" } else { "Next ticket" }
      </button>
    </div>
  </div>
}
