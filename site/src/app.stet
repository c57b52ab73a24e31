import ./picture/scene { Scene }
import ./rules/layouts

var kitchen = layouts.on_a_break()

view Page() {
  <main class="dark">
    <h1>"Plates Along the Pass"</h1>
    <svg viewBox="-13 -3 226 101" role="img" aria-label="The pass"><Scene kitchen={@kitchen}/></svg>
  </main>
}
