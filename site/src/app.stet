import ./panels/stage { Stage }
import ./panels/throw { ThrowPanel }
import ./state/play
import ./state/pointer

view Page() {
  <main class="dark" on.keydown.escape={pointer.cancel()}>
    <header><h1>"Plates Along the Pass"</h1></header>
    <Stage/>
    <div class="deck">
      <ThrowPanel/>
      <button on.click={play.start_over()}>"Start over"</button>
    </div>
  </main>
}
