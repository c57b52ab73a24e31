import widgets/dialog
import widgets/shortcuts
import ../state/keys

pub view Help() {
  <dialog.Dialog class="help" aria-label="How it works" on.close={keys.show_help(false)}>
    <header>
      <h2>"How it works"</h2>
      <button class="small" on.click={keys.show_help(false)}>"Close"</button>
    </header>
    <div class="pages">
      <div>
        <p>
          <b>"Pull a plate back and let go."</b>
          " Set its spin with the slider, or roll the wheel while you pull. Escape calls a pull off."
        </p>
        <p>
          <b>"Friction acts all around the foot."</b>
          " A spinning plate slides farther, and curls the way it spins. Water under one side shoulders it away, oil lets it glide, and sauce and the towel drag."
        </p>
        <p>
          <b>"Food holds until the jolt beats its grip."</b>
          " Peas roll at almost anything, sauce creeps outward on a fast spin, and a custard leans long before it slides."
        </p>
        <p>
          <b>"The tickets are challenges."</b>
          " Stop a plate wholly inside each lamp's ring, and off the towel. There's a second star for spilling nothing, and a third for keeping to par. Each skim and each pull of the towel is a move. While you hold the towel, starting again after a pause or turning back is a new move."
        </p>
        <p>
          <b>"The keys aim, skim and whip."</b>
          " Flinging, spilling, sponging and slow towing need a pointer."
        </p>
      </div>
      <shortcuts.Sheet commands={keys.commands}/>
    </div>
  </dialog.Dialog>
}
