import widgets/dialog
import widgets/shortcuts
import ../state/keys

pub view Help() {
  <dialog.Dialog class="help" aria-label="How it works" on.close={keys.show_help(false)}>
    <header>
      <h2>"How it works"</h2>
      <button class="small" on.click={keys.show_help(false)}>"Close"</button>
    </header>
    <div class="pages">
      <div>
        <p>
          <b>"Pull a plate back and let go."</b>
          " Set its spin with the slider, or roll the wheel while you pull. Escape calls a pull off."
        </p>
        <p>
          <b>"Friction acts all around the foot."</b>
          " A spinning plate slides farther, and curls the way it spins. Water under one side shoulders it away, oil lets it glide, and sauce and the towel drag."
        </p>
        <p>
          <b>"Food holds until the jolt beats its grip."</b>
          " Peas roll at almost anything, sauce creeps outward on a fast spin, and a custard leans long before it slides."
        </p>
        <p>
          <b>"On a break, Take away makes room."</b>
          " Twelve plates can be out, whole or broken. Press one that has stopped, or its shards, and it's gone. Its peas stay behind. Taking a plate away needs a pointer."
        </p>
        <p>
          <b>"The tickets are challenges."</b>
          " Stop a plate wholly inside each lamp's ring, and off the towel. There's a second star for spilling nothing, and a third for keeping to par. Each skim and each pull of the towel is a move. While you hold the towel, starting again after a pause or turning back is a new move."
        </p>
        <p>
          <b>"My special is yours to write."</b>
          " Choose a tool and press the counter, or drag to draw a streak or to move a thing. Everything has to lie on the steel. Plates and pots can't touch each other, nor can rings, and a pot can't touch a ring or the towel. Writing needs a pointer."
        </p>
        <p>
          <b>"Cook it, and send it to a friend."</b>
          " Its par is the fewest moves in which you've served it with nothing spilled. Once it has one, Copy link gives a link that holds the whole ticket. Any change to the layout wipes the par, and Undo brings it back."
        </p>
        <p>
          <b>"The keys aim, skim and whip."</b>
          " Flinging, spilling, sponging and slow towing need a pointer."
        </p>
      </div>
      <shortcuts.Sheet commands={keys.commands}/>
    </div>
  </dialog.Dialog>
}
