// The picture of the pass, which takes the pointer.
import ../picture/fixtures { back_edge }
import ../picture/guide { Sight, Trail }
import ../picture/lamp { Lamp }
import ../picture/scene { Scene }
import ../picture/sketch { Sketch }
import ../rules/counter { room }
import ../rules/orders { is_filled }
import ../rules/vector { Vector, xy }
import ../state/aim
import ../state/notice
import ../state/play
import ../state/pointer
import ../state/screen
import ../state/special
import ../state/writing
import ./score { moves_and_par, par_words }
import ./slip { Slip }

const width = room.right - room.left
const height = room.bottom + back_edge

// The event gives pixels on the screen, and the picture may be drawn at any size.
fn spot_of(event: PointerEvent) -> Vector {
  if screen.is_upright {
    xy(room.right, -back_edge) + xy(-event.y, event.x) * (height / event.width)
  } else {
    xy(room.left, -back_edge) + xy(event.x, event.y) * (width / event.width)
  }
}

live view_box = if screen.is_upright {
  "{-back_edge} {-room.right} {height} {width}"
} else {
  "{room.left} {-back_edge} {width} {height}"
}

// At any other time, the wheel is left to scroll the page.
fn turn_wheel(event: PointerEvent) {
  if pointer.gesture is some(:pulling(_, _, _, _)) {
    event.prevent_default()
    aim.nudge(spin: (event.dy.sign() * (event.dy.abs() / 50.0).ceil()).to_int_clamped(-3, 3))
  }
}

pub view Stage() {
  <div
    class="stage"
    class.upright={screen.is_upright}
    class.painting={
      if play.is_writing { writing.pen != :move } else { pointer.tool is not :skim | :fling }
    }
    class.dragging={pointer.gesture is not none}
  >
    <svg
      viewBox={@view_box}
      role="img"
      aria-label="The pass"
      on.pointerdown={
        if event.button == 0 { pointer.down(event.id, spot_of(event), event.time_stamp) }
      }
      on.pointermove={pointer.move(event.id, spot_of(event), event.time_stamp)}
      on.pointerup={pointer.up(event.id)}
      on.wheel={turn_wheel(event)}
      on.pointercancel={pointer.lose(event.id)}
      on.lostpointercapture={pointer.lose(event.id)}
    >
      <g transform="rotate({if screen.is_upright { -90 } else { 0 }})">
        if play.is_writing {
          <Sketch layout={special.layout} pending={pointer.pending}/>
        } else {
          <Scene kitchen={play.world} lamps={play.goal.lamps}/>
          for i, lamp in play.goal.lamps key i {
            <Lamp center={lamp} is_filled={is_filled(lamp, play.world)}/>
          }
          if play.is_open { <Aiming/> }
        }
      </g>
    </svg>
    <Hint/>
    <Slip/>
  </div>
}

view Hint() {
  <p class="hint">
    <span class="notice" role="alert">{notice.sentence else ""}</span>
    if notice.sentence is none {
      if play.is_writing {
        {writing.pen.hint}
      } else if play.is_free_play {
        {pointer.tool.hint}
      } else {
        {play.current.brief()}
      }
    }
    if not play.is_free_play {
      " "
      <b class="moves">
        {if play.is_writing { par_words() } else { moves_and_par() }}
      </b>
    }
  </p>
}

view Aiming() {
  if aim.foreseen is some(forecast) {
    <Trail forecast={forecast} shows_landing={play.current.shows_landing()}/>
  }
  if aim.chosen is some(index) and play.world.plates.get(index) is some(plate) {
    if plate.is_at_rest() {
      <Sight
        center={plate.center}
        shot={aim.next}
        is_pulled={pointer.gesture is some(:pulling(pulled, _, _, true)) and pulled == index}
      />
    }
  }
}
