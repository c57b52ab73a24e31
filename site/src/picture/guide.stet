// The marks that show a shot before it's taken.
import ../rules/plate { radius }
import ../rules/shot { Forecast, Shot, full_pull }
import ../rules/vector { Vector, polar }
import ./svg { at, point, turned }

// The sight's halo goes round the plate that's aimed, and carries its arrow and its arc.
const halo_radius = radius + 1.8

// A dot for each thirtieth of a second, and an outline where the plate will stop. Without the
// landing, the dots give out partway too.
pub view Trail(forecast: Forecast, shows_landing: Bool) {
  live dots = dots_along(if shows_landing { forecast.path } else { forecast.opening() })

  <g class="forecast" class.doomed={shows_landing and forecast.end.is_broken()}>
    <path class="dots edge" d={@dots}/>
    <path class="dots" d={@dots}/>
    if shows_landing {
      <g class="landing" transform={at(forecast.end.center)}>
        if forecast.end.is_broken() {
          <path d="M-2.5 -2.5l5 5m0 -5l-5 5"/>
        } else {
          <circle r={radius}/>
        }
      </g>
    }
  </g>
}

// Dots that would fall on the plate or its arrow are left out.
fn dots_along(path: [Vector]) -> Text {
  path
    .filter(spot => spot.distance_to(path[0]) > halo_radius + 5.0)
    .map(spot => "M{point(spot)}h0")
    .join("")
}

// An arrow for the aim, an arc for the spin, and a band that stretches as the plate is pulled back.
pub view Sight(center: Vector, shot: Shot, is_pulled: Bool) {
  <g class="sight" transform="{at(center)} {turned(shot.direction().angle())}">
    if is_pulled {
      back = -max(full_pull * F64(shot.strength) / 100.0, halo_radius)
      <path class="band" d="M{point(polar(radius, 2.1))}L{back} 0L{point(polar(radius, -2.1))}"/>
      <circle class="knob" cx={back} r="1.3"/>
    }
    <circle class="halo" r={halo_radius}/>
    <path class="arrow" d="M{halo_radius + 0.6} -1.9l3.4 1.9l-3.4 1.9z"/>
    if shot.spin != 0 { <SpinArc sweep={F64(shot.spin) * 0.11}/> }
  </g>
}

view SpinArc(sweep: F64) {
  live tip = polar(halo_radius, sweep)

  <path
    class="spin"
    d="M{halo_radius} 0A{halo_radius} {halo_radius} 0 0 {if sweep > 0.0 { 1 } else { 0 }} {point(@tip)}"
  />
  <path
    class="spin-head"
    d="M-1.2 0h2.4l-1.2 {2.2 * sweep.sign()}z"
    transform="{at(@tip)} {turned(sweep)}"
  />
}
