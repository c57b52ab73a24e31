import ./vector { Vector }

// In centimeters a second, each second.
pub const gravity = 981.0

// `friction` is the usual coefficient. These are lower than a real kitchen's, so that a skim lasts
// long enough to watch. `plowing` is how hard a puddle pushes back on an edge that drives into it,
// for each unit of speed.
pub table Surface | label: Str | friction: F64 | plowing: F64 {
  steel           | "Steel"    | 0.12          | 0.0
  water           | "Water"    | 0.02          | 2.4
  oil             | "Oil"      | 0.01          | 1.2
  sauce           | "Sauce"    | 0.3           | 0.0
  towel           | "Towel"    | 0.34          | 0.0
}

// What lies at one spot on the counter, and how fast it's moving. Only the towel ever moves.
pub data Ground { surface: Surface, velocity: Vector = Vector {} }
