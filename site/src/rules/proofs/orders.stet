// The geometry behind the claims of is_filled.
part of orders

proof fn fills_wholly(candidate: Plate, lamp: Vector, kitchen: Kitchen) {
  require worktop.has(lamp), is_under(candidate, lamp), not is_on_towel(candidate, kitchen)
  claim is_wholly_in_ring(candidate, lamp, kitchen.top)

  center = candidate.center
  is_near_lamp(center, lamp)
  prove every spot: Vector {
    if is_within(spot, 10.999, center) { is_within(spot, 18.0, lamp) }
  } by {
    stays_in_ring(spot, center, lamp)
  }

  if kitchen.top.towel is some(towel) {
    prove every spot: Vector {
      if is_within(spot, 10.999, center) { not towel.area().has(spot) }
    } by {
      misses_area(spot, center, towel.area())
    }
  }
}

proof fn is_near_lamp(center: Vector, lamp: Vector) {
  require worktop.has(lamp), center.distance_to(lamp) + 11.0 <= 18.0
  claim center.x.abs() <= 300.0 and center.y.abs() <= 300.0
  claim center.distance_to(lamp) <= 7.0001

  prove (lamp.x - center.x).abs() <= 9.0 and (lamp.y - center.y).abs() <= 9.0
}

// The triangle inequality.
proof fn stays_in_ring(spot: Vector, center: Vector, lamp: Vector) {
  require worktop.has(lamp), center.x.abs() <= 300.0, center.y.abs() <= 300.0
  require center.distance_to(lamp) <= 7.0001, is_within(spot, 10.999, center)
  claim is_within(spot, 18.0, lamp)

  prove spot.x.abs() <= 400.0 and spot.y.abs() <= 400.0

  (out, off, whole) = (spot - center, center - lamp, spot - lamp)
  prove off.dot(off) <= 49.002
  apart = out * 7.0 - off * 11.0
  prove apart.dot(apart) >= 0.0
  prove out.dot(off) <= 76.996
  prove whole.dot(whole) <= 323.99
}

// If an area's nearest spot isn't under a plate, none of it is.
proof fn misses_area(spot: Vector, center: Vector, area: Area) {
  require center.x.abs() <= 300.0, center.y.abs() <= 300.0, is_within(spot, 10.999, center)
  require not (center.distance_to(area.nearest(center)) <= 11.0)
  claim not area.has(spot)

  if area.has(spot) {
    nearest = area.nearest(center)
    prove spot.x.abs() <= 400.0 and spot.y.abs() <= 400.0
    prove center.x <= nearest.x <= spot.x or spot.x <= nearest.x <= center.x
    prove center.y <= nearest.y <= spot.y or spot.y <= nearest.y <= center.y
    is_no_farther(center.x, nearest.x, spot.x)
    is_no_farther(center.y, nearest.y, spot.y)
    prove center.distance_to(nearest) <= 11.0
  }
}

proof fn is_no_farther(from: F64, near: F64, far: F64) {
  require from.abs() <= 400.0, far.abs() <= 400.0, from <= near <= far or far <= near <= from
  claim near.abs() <= 400.0
  claim (near - from) * (near - from) <= (far - from) * (far - from) + 1e-6
}

proof fn fills_if_well_placed(candidate: Plate, lamp: Vector, kitchen: Kitchen) {
  require worktop.has(lamp), is_well_placed(candidate, lamp, kitchen.top)
  claim is_under(candidate, lamp) and not is_on_towel(candidate, kitchen)

  center = candidate.center
  prove center.x.abs() <= 300.0 and center.y.abs() <= 300.0
  prove center.distance_to(lamp) <= 6.9995
  if kitchen.top.towel is some(towel) and is_on_towel(candidate, kitchen) {
    nearest = towel.area().nearest(center)
    prove (nearest.x - center.x).abs() <= 12.0 and (nearest.y - center.y).abs() <= 12.0
    prove nearest.x.abs() <= 400.0 and nearest.y.abs() <= 400.0
    prove is_within(nearest, 11.001, center)
    has_its_nearest(towel.center.x, 29.0, center.x)
    has_its_nearest(towel.center.y, 18.0, center.y)
    prove kitchen.top.has_towel_at(nearest)
  }
}

proof fn has_its_nearest(middle: F64, half: F64, place: F64) {
  require 1.0 <= half <= 100.0, place.abs() <= 300.0
  claim if (middle - half).abs() <= 400.0 or (middle + half).abs() <= 400.0 {
    middle - half <= middle + half
  }
}
