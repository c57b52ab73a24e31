// Everything that's been spilled on the counter.
import json { Json }
import ./counter { Area }
import ./film { Film, square }
import ./surface { Surface }
import ./vector { Vector }

// Where they overlap, a later one lies on top.
pub table Liquid | surface: Surface {
  water          | :water
  oil            | :oil
  sauce          | :sauce
}

pub Liquid is Json

// A streak that a player pours or draws is twice this wide.
pub const pour_radius = 4.5

pub data Spills { water: Film = Film(), oil: Film = Film(), sauce: Film = Film() }

pub fn Spills.film(self, liquid: Liquid) -> edit Film {
  match liquid {
    :water => @water
    :oil => @oil
    :sauce => @sauce
  }
}

pub fn Spills.surface_at(self, spot: Vector) -> Surface {
  // Sauce lies on oil, and oil on water.
  spec has_water = @water.is_wet_at(spot)
  spec has_oil = @oil.is_wet_at(spot)
  spec has_sauce = @sauce.is_wet_at(spot)
  claim (result == :sauce) == has_sauce
  claim (result == :oil) == (has_oil and not has_sauce)
  claim (result == :water) == (has_water and not has_oil and not has_sauce)
  claim (result == :steel) == not (has_water or has_oil or has_sauce)

  for liquid in reverse Liquid.all {
    if @film(liquid).is_wet_at(spot) { return liquid.surface }
  }

  :steel
}

// Pours a streak along a straight line. If its ends are the same, that's a round puddle.
pub fn Spills.pour(edit self, liquid: Liquid, from: Vector, to: Vector, radius: F64) {
  for spot in spots_along(from, to) { @film(liquid).pour(spot, radius) }
}

// Wipes along a straight line, with a round sponge.
pub fn Spills.sponge(edit self, from: Vector, to: Vector, radius: F64) {
  for center in spots_along(from, to) {
    @wipe(square(center, radius), spot => spot.distance_to(center) <= radius)
  }
}

pub fn Spills.wipe(edit self, area: Area, is_wiped: fn(Vector) -> Bool) {
  for liquid in Liquid.all { @film(liquid).wipe(area, is_wiped) }
}

pub fn Spills.smear(edit self, from: Vector, to: Vector) {
  claim @water.depths.sum() == old @water.depths.sum()
  claim @oil.depths.sum() == old @oil.depths.sum()
  claim @sauce.depths.sum() == old @sauce.depths.sum()

  @water.smear(from, to)
  @oil.smear(from, to)
  @sauce.smear(from, to)
}

// Both ends of a line, and a spot for about each centimeter between them.
fn spots_along(from: Vector, to: Vector) -> List<Vector> {
  gaps = from.distance_to(to).ceil().to_int_clamped(1, 1000)
  List.filled_by(gaps + 1, i => from + (to - from) * (F64(i) / F64(gaps)))
}
