// The ring in a heat lamp's pool of light, which closes up once a plate is inside.
import ../rules/orders { lamp_radius }
import ../rules/vector { Vector }
import ./svg { at }

pub view Lamp(center: Vector, is_filled: Bool) {
  <g class="lamp" class.filled={is_filled} transform={at(center)}>
    <circle class="casing" r={lamp_radius}/>
    <circle class="ring" r={lamp_radius} pathLength="60"/>
  </g>
}
