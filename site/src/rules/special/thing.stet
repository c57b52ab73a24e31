// What a writer puts on the counter. It's all at whole centimeters, so no rounding decides a rule.
import json { Json }
import ../dish { Dish }
import ../spills { Liquid }
import ../vector { Vector, xy }

// A pointer can stray far off the steel, and whatever it drops there is refused.
pub type Centimeters = Int where -1000 <= it <= 1000

pub data Spot is Json { x: Centimeters, y: Centimeters }

pub fn Spot.nearest(place: Vector) -> Spot {
  Spot {
    x: place.x.round().to_int_clamped(-1000, 1000),
    y: place.y.round().to_int_clamped(-1000, 1000),
  }
}

pub fn Spot.vector(self) -> Vector { xy(F64(@x), F64(@y)) }

// In the order that Remove takes them. A thing covers all that's within `radius` of a box round its
// center, which is a single point for a round one. Only a streak's ends have to be on the steel.
pub table Kind | most: Int | radius: Int | half_length: Int | half_width: Int | noun: Str {
  plate        | 12        | 11          | 0                | 0               | "plate"
  pot          | 4         | 11          | 0                | 0               | "pot"
  towel        | 1         | 0           | 29               | 18              | "towel"
  lamp         | 4         | 18          | 0                | 0               | "lamp"
  streak       | 24        | 0           | 0                | 0               | "streak"
}

pub type Thing =
  | plate(Dish, Spot)
  | pot(Spot)
  | towel(Spot)
  | lamp(Spot)
  | streak(Liquid, Spot, Spot)

pub Thing is Json

pub fn Thing.kind(self) -> Kind {
  match self {
    :plate(_, _) => :plate
    :pot(_) => :pot
    :towel(_) => :towel
    :lamp(_) => :lamp
    :streak(_, _, _) => :streak
  }
}

// Its center, or where a streak starts.
pub fn Thing.spot(self) -> Spot {
  match self {
    :plate(_, spot) | :pot(spot) | :towel(spot) | :lamp(spot) | :streak(_, spot, _) => spot
  }
}

pub fn Thing.is_on_steel(self) -> Bool {
  kind = @kind()
  if self is :streak(_, _, end) and not is_inside(end, 0, 0) { return false }
  is_inside(@spot(), kind.half_length + kind.radius, kind.half_width + kind.radius)
}

fn is_inside(spot: Spot, side: Int, edge: Int) -> Bool {
  side <= spot.x <= 200 - side and edge <= spot.y <= 85 - edge
}

table may_overlap(one: Kind, other: Kind) -> Bool {
  :plate or :pot  | :plate or :pot  => false
  :lamp           | :lamp           => false
  :pot            | :lamp or :towel => false
  :lamp or :towel | :pot            => false
  _               | _               => true
}

// Whether the two touch, and aren't allowed to.
pub fn Thing.clashes_with(self, other: Thing) -> Bool {
  (kind, other_kind) = (@kind(), other.kind())
  if may_overlap(kind, other_kind) { return false }

  along = gap(@spot().x, other.spot().x, kind.half_length + other_kind.half_length)
  across = gap(@spot().y, other.spot().y, kind.half_width + other_kind.half_width)
  reach = kind.radius + other_kind.radius
  along * along + across * across <= reach * reach
}

fn gap(from: Centimeters, to: Centimeters, covered: Int) -> Int {
  max((to - from).abs() - covered, 0)
}
