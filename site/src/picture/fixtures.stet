// The floor, the counter and all that stands or lies on it, apart from the plates and the food.
import random
import ../rules/collision { Pot }
import ../rules/counter { room }
import ../rules/film { Film, wet_depth }
import ../rules/outline { outlines }
import ../rules/spills { Liquid }
import ../rules/towel
import ../rules/vector { Vector, xy }
import ./svg { at, point, smooth_loop }

// The raised edge along the back is this thick.
pub const back_edge = 3.0

// The fine scratches of brushed steel.
fn grain(seed: Int) -> Text {
  var rng = random.new(seed), path = ""
  for _ in 0..170 {
    start = xy(rng.float() * 260.0 - 60.0, rng.float() * counter.depth)
    path.add("M{point(start)}h{20 + rng.below(70)}")
  }

  path
}

pub view Floor() {
  <rect
    x={room.left}
    y={-back_edge}
    width={room.right - room.left}
    height={room.bottom + back_edge}
    fill="url(#tiles)"
  />
  for spread in [1.0, 2.2, 3.6, 5.2] key spread.bits() {
    <rect
      class="counter-shadow"
      x={-spread / 2.0}
      y={-back_edge}
      width={counter.length + spread * 1.5}
      height={counter.depth + back_edge + spread}
      rx={spread}
    />
  }
}

pub view Counter() {
  <rect width={counter.length} height={counter.depth} fill="url(#steel)"/>
  <g clip-path="url(#worktop)">
    <path class="grain pale" d={grain(1)}/>
    <path class="grain" d={grain(2)}/>
  </g>
  <rect class="counter-lip" width={counter.length} height={counter.depth} rx="0.3"/>
  <rect class="back-shadow" width={counter.length} height="1.1"/>
  <rect class="back-edge" y={-back_edge} width={counter.length} height={back_edge}/>
}

// Deeper liquid is drawn darker, so a foot's tracks show even in the middle of a puddle.
pub view Spill(liquid: Liquid, film: Film) {
  live edge = contour(film, wet_depth)
  live deep = contour(film, 150.5)

  <g class="spill {liquid.name}" clip-path="url(#worktop)">
    <path class="shine" d={@edge} transform="translate(0.16 0.2)"/>
    <path class="liquid" d={@edge}/>
    <path class="deep" d={@deep}/>
  </g>
}

fn contour(film: Film, level: F64) -> Text {
  outlines(film, level).map(corners => smooth_loop(eased(corners))).join("")
}

// Draws each corner toward its neighbors, which takes the grid's stairs out of a thin streak.
fn eased(corners: [Vector]) -> List<Vector> {
  count = corners.size
  List.filled_by(
    count,
    i => corners[i] * 0.56 + (corners[(i + count - 1) % count] + corners[(i + 1) % count]) * 0.22,
  )
}

pub view Towel(center: Vector, velocity: Vector) {
  // Its sides pinch in as it's pulled hard.
  live pinch = min(velocity.length() / 160.0, 4.0)
  live cloth = cloth_outline(@pinch)

  <g class="towel" transform={at(center)}>
    <path class="towel-shadow" d={@cloth} transform="translate(0.35 0.5)"/>
    <path class="cloth" d={@cloth}/>
    for side in [-1, 1] {
      <path class="stripe" d="M{side * 22} -17.6v35.2"/>
      <path class="stripe thin" d="M{side * 19} -17.4v34.8M{side * 25} -17.8v35.6"/>
    }
    <path
      class="crease"
      d="M-27 -5q14 {@pinch - 2.0} 30 1t24 -2M-26 9q20 {3.0 - @pinch} 34 -1t19 2"
    />
    <path d={@cloth} fill="url(#weave)"/>
  </g>
}

fn cloth_outline(pinch: F64) -> Text {
  (x, y) = (towel.length / 2.0, towel.width / 2.0)
  waist = y - 0.8 - pinch
  "M{-x} {-y}Q0 {-waist} {x} {-y}Q{x - 0.6} 0 {x} {y}Q0 {waist} {-x} {y}Q{0.6 - x} 0 {-x} {-y}Z"
}

pub view Stockpot(pot: Pot) {
  <g class="pot" transform="{at(pot.center)} scale({pot.radius / 10.0})">
    <circle cx="1.3" cy="1.8" r="12" fill="url(#shadow)"/>
    <circle r="10" fill="url(#pot-steel)"/>
    <circle class="lid" r="9" fill="url(#pot-steel)" transform="rotate(180)"/>
    <circle r="7.8" fill="url(#pot-steel)"/>
    <circle class="lid" r="4.6" fill="none"/>
    <path class="handle-shadow" d="M-2.6 2.4L3.4 -1"/>
    <path class="handle" d="M-3 1.7L3 -1.7"/>
  </g>
}
