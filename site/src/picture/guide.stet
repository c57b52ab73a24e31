// The marks that show a shot before it's taken.
import ../rules/orders { lamp_radius }
import ../rules/plate { radius }
import ../rules/shot { Forecast, Shot, full_pull }
import ../rules/vector { Vector, polar }
import ./svg { at, point, turned }

const ring = radius + 1.8

// A dot for each thirtieth of a second, and a ring where the plate will stop. Without the landing,
// the dots give out partway too.
pub view Trail(forecast: Forecast, shows_landing: Bool) {
  live dots = dots_along(if shows_landing { forecast.path } else { forecast.opening() })

  <g class="forecast" class.doomed={shows_landing and forecast.end.is_broken}>
    <path class="dots edge" d={@dots}/>
    <path class="dots" d={@dots}/>
    if shows_landing {
      <g class="landing" transform={at(forecast.end.center)}>
        if forecast.end.is_broken {
          <path d="M-2.5 -2.5l5 5m0 -5l-5 5"/>
        } else {
          <circle r={radius}/>
        }
      </g>
    }
  </g>
}

// Dots that would fall on the plate or its arrow are left out.
fn dots_along(path: [Vector]) -> Text {
  path
    .filter(spot => spot.distance_to(path[0]) > ring + 5.0)
    .map(spot => "M{point(spot)}h0")
    .join("")
}

// The ring in a heat lamp's pool of light, which closes up once a plate is inside.
pub view Lamp(center: Vector, is_filled: Bool) {
  <g class="lamp" class.filled={is_filled} transform={at(center)}>
    <circle class="casing" r={lamp_radius}/>
    <circle class="ring" r={lamp_radius} pathLength="60"/>
  </g>
}

// An arrow for the aim, an arc for the spin, and a band that stretches as the plate is pulled back.
pub view Sight(center: Vector, shot: Shot, is_pulled: Bool) {
  <g class="sight" transform="{at(center)} {turned(shot.direction().angle())}">
    if is_pulled {
      back = -max(full_pull * F64(shot.strength) / 100.0, ring)
      <path class="band" d="M{point(polar(radius, 2.1))}L{back} 0L{point(polar(radius, -2.1))}"/>
      <circle class="knob" cx={back} r="1.3"/>
    }
    <circle class="halo" r={ring}/>
    <path class="arrow" d="M{ring + 0.6} -1.9l3.4 1.9l-3.4 1.9z"/>
    if shot.spin != 0 { <SpinArc sweep={F64(shot.spin) * 0.11}/> }
  </g>
}

view SpinArc(sweep: F64) {
  live tip = polar(ring, sweep)

  <path
    class="spin"
    d="M{ring} 0A{ring} {ring} 0 0 {if sweep > 0.0 { 1 } else { 0 }} {point(@tip)}"
  />
  <path
    class="spin-head"
    d="M-1.2 0h2.4l-1.2 {2.2 * sweep.sign()}z"
    transform="{at(@tip)} {turned(sweep)}"
  />
}
