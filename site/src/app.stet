import icons { Icon }
import widgets/tabs
import ./panels/food { FoodPanel }
import ./panels/foot { FootPanel }
import ./panels/help { Help }
import ./panels/pens { PenPanel }
import ./panels/rail { Rail }
import ./panels/special { SpecialPanel }
import ./panels/stage { Stage }
import ./panels/throw { ThrowPanel }
import ./panels/tools { ToolPanel }
import ./state/keys
import ./state/play
import ./state/pointer
import ./state/sound
import ./state/speaker { Speaker, WebAudio }

with Speaker = WebAudio {}

// No control whips the towel behind the pointer's back, which would leave a hold on it.
claim never uses play.whip except [pointer.whip]

view Page() {
  <main class="dark" class.writing={play.is_writing} on.keydown={keys.hear(event)}>
    <header>
      <h1>"Plates Along the Pass"</h1>
      <Rail/>
      <div class="corner">
        <button
          class="ghost icon"
          aria-label="Sound"
          aria-pressed={sound.is_on}
          on.click={sound.toggle()}
        >
          <Icon name={if sound.is_on { icons.volume_2 } else { icons.volume_x }}/>
        </button>
        <button class="ghost icon" aria-label="Help" on.click={keys.show_help(true)}>
          <Icon name={icons.circle_question_mark}/>
        </button>
      </div>
    </header>
    <tabs.Panel id="tickets"><Stage/></tabs.Panel>
    <div class="deck">
      if play.is_writing {
        <PenPanel/>
        <SpecialPanel/>
      } else {
        <ThrowPanel/>
        <ToolPanel/>
        <FootPanel/>
        <FoodPanel/>
      }
    </div>
    if keys.shows_help { <Help/> }
  </main>
}
