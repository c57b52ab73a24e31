// A close look under the chosen plate: what each point of its foot is on, and how it's being
// pulled.
import math { tau }
import ../picture/svg { at, line_through }
import ../rules/plate { Plate }
import ../rules/readings { FootPoint, foot_points, joules }
import ../rules/surface { Surface }
import ../state/aim
import ../state/play
import ../state/screen
import ./throw { spin_words }

// A pull of 1 cm/s² is drawn this long, up to a limit.
const pull_scale = 0.6
const longest_pull = 6.0

pub view FootPanel() {
  <section class="panel" aria-label="Under the foot">
    if aim.chosen is some(index) and play.world.plates.get(index) is some(plate) {
      <Foot plate={plate}/>
    } else if play.world.plates.is_empty() {
      <p class="muted">"No plates are out."</p>
    } else {
      <p class="muted">"Every plate is on the floor."</p>
    }
  </section>
}

view Foot(plate: Plate) {
  live points = foot_points(play.world, plate)

  <svg
    class.upright={screen.is_upright}
    viewBox="-13 -13 26 26"
    role="img"
    aria-label="Friction around the foot"
  >
    <circle class="outline" r="11"/>
    for i, point in @points key i {
      <g class="foot-point {point.surface.name}">
        <path d={pull_line(point)}/>
        <circle transform={at(point.offset)} r="0.72"/>
      </g>
    }
  </svg>
  <div>
    <h2>"Under the foot"</h2>
    <dl>
      <dt>"Slide"</dt>
      <dd>"{(plate.motion.velocity.length() / 100.0).to_fixed(2)} m/s"</dd>
      <dt>"Spin"</dt>
      <dd>{spin_words(plate.motion.spin / tau)}</dd>
      <dt>"Energy"</dt>
      <dd>"{joules(plate).to_fixed(2)} J"</dd>
    </dl>
    <ul>
      for surface in Surface.all {
        count = @points.count(point => point.surface == surface)
        if count > 0 {
          <li class="share {surface.name}">"{surface.label} {count}"</li>
        }
      }
    </ul>
  </div>
}

fn pull_line(point: FootPoint) -> Text {
  line_through([point.offset, point.offset + (point.pull * pull_scale).limited_to(longest_pull)])
}
