import widgets/tabs
import ./panels/food { FoodPanel }
import ./panels/foot { FootPanel }
import ./panels/rail { Rail }
import ./panels/stage { Stage }
import ./panels/throw { ThrowPanel }
import ./panels/tools { ToolPanel }
import ./state/pointer

view Page() {
  <main class="dark" on.keydown.escape={pointer.cancel()}>
    <header>
      <h1>"Plates Along the Pass"</h1>
      <Rail/>
    </header>
    <tabs.Panel id="tickets"><Stage/></tabs.Panel>
    <div class="deck">
      <ThrowPanel/>
      <ToolPanel/>
      <FootPanel/>
      <FoodPanel/>
    </div>
  </main>
}
