// The marks that show a shot before it's taken.
import ../rules/plate { radius }
import ../rules/shot { Forecast, Shot, full_pull }
import ../rules/vector { Vector, polar }
import ./svg { at, point, turned }

const ring = radius + 1.8

// A dot for each thirtieth of a second, and a ring where the plate will stop.
pub view Trail(forecast: Forecast) {
  live start = forecast.path.first() else forecast.end.center
  live dots = forecast.path
    .filter(spot => spot.distance_to(@start) > ring + 5.0)
    .map(spot => "M{point(spot)}h0")
    .join("")

  <g class="forecast" class.doomed={forecast.end.is_broken}>
    <path class="dots edge" d={@dots}/>
    <path class="dots" d={@dots}/>
    <g class="landing" transform={at(forecast.end.center)}>
      if forecast.end.is_broken {
        <path d="M-2.5 -2.5l5 5m0 -5l-5 5"/>
      } else {
        <circle r={radius}/>
      }
    </g>
  </g>
}

// An arrow for the aim, an arc for the spin, and a band that stretches as the plate is pulled back.
pub view Sight(center: Vector, shot: Shot, is_pulled: Bool) {
  <g class="sight" transform="{at(center)} {turned(shot.direction().angle())}">
    if is_pulled {
      back = -max(full_pull * F64(shot.strength) / 100.0, ring)
      <path class="band" d="M{point(polar(radius, 2.1))}L{back} 0L{point(polar(radius, -2.1))}"/>
      <circle class="knob" cx={back} r="1.3"/>
    }
    <circle class="halo" r={ring}/>
    <path class="arrow" d="M{ring + 0.6} -1.9l3.4 1.9l-3.4 1.9z"/>
    if shot.spin != 0 { <SpinArc sweep={F64(shot.spin) * 0.11}/> }
  </g>
}

view SpinArc(sweep: F64) {
  live tip = polar(ring, sweep)

  <path
    class="spin"
    d="M{ring} 0A{ring} {ring} 0 0 {if sweep > 0.0 { 1 } else { 0 }} {point(@tip)}"
  />
  <path
    class="spin-head"
    d="M-1.2 0h2.4l-1.2 {2.2 * sweep.sign()}z"
    transform="{at(@tip)} {turned(sweep)}"
  />
}
