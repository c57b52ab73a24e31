// Plates, whole and broken, and the food.
import math { tau }
import ../rules/dish { Dish }
import ../rules/food { Food, well_radius }
import ../rules/plate { radius }
import ../rules/sauce { Dab }
import ../rules/vector { Vector, polar }
import ./svg { at, line_through, point, turned }

// The glaze and the shadow stay with the light, and only the pattern and the sauce turn.
pub view WholePlate(dish: Dish, center: Vector, angle: F64, sauce: [Dab]) {
  <g class="plate {dish.name}" transform={at(center)}>
    <circle cx="0.7" cy="1" r={radius + 1.8} fill="url(#shadow)"/>
    <circle class="china" r={radius} fill="url(#china)"/>
    <circle r={well_radius} fill="url(#well)"/>
    <g transform={turned(angle)} clip-path="url(#plate)">
      <circle class="band" r="10.3"/>
      <circle class="dashes" r="9.35" pathLength="36"/>
      for i, dab in sauce key i {
        <path class="trail" d={line_through(dab.trail)} stroke-width={dab.radius * 1.05}/>
      }
      for i, dab in sauce key i {
        if not dab.has_dripped {
          <circle class="dab" transform={at(dab.perch.spot)} r={dab_radius(dab)}/>
        }
      }
    </g>
  </g>
}

// A dab shrinks as it leaves its trail.
fn dab_radius(dab: Dab) -> F64 { dab.radius * max(1.0 - 0.04 * F64(dab.trail.size - 1), 0.7) }

pub view Shards(dish: Dish, center: Vector, angle: F64) {
  <g class="shards {dish.name}" transform="{at(center)} {turned(angle)} scale(0.7)">
    for i in 0..7 {
      <g transform={scattered(i)}>
        <path
          class="shard"
          d="M{i % 3} 0L5 -1.2L{point(polar(radius, -0.38))}A11 11 0 0 1 {point(polar(radius, 0.38))}L6 3Z"
        />
        <path
          class="band"
          d="M{point(polar(10.2, -0.36))}A10.2 10.2 0 0 1 {point(polar(10.2, 0.38))}"
        />
      </g>
    }
  </g>
}

// The remainders make each shard land differently, with nothing to remember.
fn scattered(shard: Int) -> Text {
  around = turned(tau * F64(shard) / 7.0)
  "{around} translate({1 + shard * 3 % 5} 0) rotate({shard * 97 % 240 - 120} 6 0)"
    + " scale({0.6 + 0.15 * F64(shard % 4)})"
}

pub view Bite(food: Food, spot: Vector, angle: F64, lean: Vector, is_on_floor: Bool) {
  <g class="morsel {food.name}" class.dropped={is_on_floor} transform={at(spot)}>
    <circle cx="0.2" cy="0.3" r={food.radius * 1.16} fill="url(#shadow)"/>
    match food {
      :pea => <circle r={food.radius} fill="url(#pea)"/>
      :fishcake => <Fishcake angle={angle}/>
      :raviolo => <Raviolo angle={angle}/>
      :custard => <Custard lean={lean}/>
    }
  </g>
}

view Fishcake(angle: F64) {
  <circle r={Food.fishcake.radius} fill="url(#crumb)"/>
  <g transform={turned(angle)}>
    <circle class="crumbs" r="2.9"/>
    <circle class="crumbs" r="2"/>
    <path class="lemon" d="M-1.7 -.5a1.8 1.8 0 0 0 3.4 1z"/>
    <path class="herb" d="M-.6 -.8q-.2 -1.5 1.3 -1.5q.1 1.4 -1.3 1.5z"/>
  </g>
}

view Raviolo(angle: F64) {
  <g transform={turned(angle)}>
    <circle class="pasta" r="2.45" pathLength="16"/>
    <circle class="filling" r="1.55"/>
    <path class="herb" d="M-.8 .5q0 -1.4 1.5 -1.2q0 1.3 -1.5 1.2z"/>
  </g>
}

// Seen from above, a custard leans by its top moving off its base.
view Custard(lean: Vector) {
  <circle class="custard-base" r={Food.custard.radius}/>
  <path class="custard-side" d="M0 0L{point(lean)}"/>
  <g class="custard-top" transform={at(lean)}>
    <circle r="3" fill="url(#caramel)"/>
    <path class="glint" d="M-2.1 -.6a2.2 2.2 0 0 1 1.5 -1.5"/>
  </g>
}
