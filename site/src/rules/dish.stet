// The menu: what goes on each kind of plate, and where.
import json { Json }
import math { tau }
import ./food { Food }
import ./vector { Vector, polar, xy }

pub type Dish = peas | custard | ravioli
pub Dish is Json

pub fn Dish.solids(self) -> List<(Food, Vector)> {
  match self {
    :peas => [(Food.fishcake, xy(-2.6, 0.0))] + peas().map(spot => (Food.pea, spot))
    :custard => [(Food.custard, Vector {})]
    :ravioli => ring(3, 3.3).map(spot => (Food.raviolo, spot))
  }
}

// Each dab of sauce, with its radius.
pub fn Dish.sauce(self) -> List<(Vector, F64)> {
  match self {
    :peas => []
    :custard => ring(9, 6.4).map(spot => (spot, 0.6))
    :ravioli => ring(11, 5.2).map(spot => (spot, 1.5)) + ring(4, 2.0).map(spot => (spot, 2.4))
  }
}

// Two arcs that curve round the fishcake.
fn peas() -> List<Vector> {
  inner = List.filled_by(5, i => polar(4.9, F64(i - 2) * 0.4))
  outer = List.filled_by(7, i => polar(6.8, F64(i - 3) * 0.29))
  (inner + outer).map(spot => spot + xy(-2.6, 0.0))
}

fn ring(count: Size, radius: F64) -> List<Vector> {
  List.filled_by(count, i => polar(radius, tau * F64(i) / F64(count)))
}

test "no morsel starts on top of another, or up the rim" {
  for dish in Dish.all {
    for i, (kind, spot) in dish.solids() {
      expect spot.length() + kind.radius <= food.well_radius
      for (other, other_spot) in dish.solids()[..i] {
        expect spot.distance_to(other_spot) >= kind.radius + other.radius
      }
    }
  }
}
