// What the pointer does, and the things that can be done to the whole counter.
import icons { Icon }
import ../state/play
import ../state/pointer { Tool }
import ../state/starting
import ./special { Sharing }

pub view ToolPanel() {
  <section class="panel" class.own={play.current is :cooking(_)} aria-label="Tools">
    if play.current is :cooking(_) {
      <button class="small" on.click={starting.start(:writing)}>"Edit"</button>
      <Sharing/>
    } else {
      <Tools/>
    }
    <button
      class="small whip"
      disabled={play.world.top.towel is none or not play.is_open}
      on.click={pointer.whip()}
    >
      "Whip towel"
    </button>
    <button class="small start-over" on.click={starting.start_over()}>"Start over"</button>
  </section>
}

view Tools() {
  for tool in Tool.all {
    <button
      class="ghost small tool {tool.name}"
      disabled={tool != :skim and not play.is_free_play}
      aria-pressed={pointer.tool == tool}
      on.click={pointer.choose(tool)}
    >
      match tool {
        :skim => <Icon name={icons.crosshair}/>
        :fling => <Icon name={icons.hand}/>
        :sponge => <Icon name={icons.eraser}/>
        :take_away => <Icon name={icons.circle_minus}/>
        else => <Icon name={icons.droplet}/>
      }
      {tool.label}
    </button>
  }
  <button class="small" disabled={not play.can_add_plate} on.click={play.add_plate()}>
    "Add plate"
  </button>
}
