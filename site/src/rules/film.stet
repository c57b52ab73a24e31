// One liquid's depth all over the counter, kept at the points of a fine grid. Depths are whole
// numbers, so that moving liquid about can't round any of it away.
import ./counter { Area }
import ./vector { Vector, xy }

pub const spacing = 1.25
pub const columns = 161
pub const rows = 69

// A spot is wet where the depth is more than this. The picture's outlines are drawn at it too.
pub const wet_depth = 39.5

// This much clings to the steel when a foot goes by, which is what leaves a streak.
const clinging_depth = 70

// How much of the rest a foot drags along with it.
const dragged_percent = 96

const puddle_depth = 260.0

type Node = Int where 0 <= it < columns * rows

pub type Film { pub readonly depths: List<Int> }
  claim @depths.size == columns * rows
  claim every depth in @depths { depth >= 0 }

pub fn Film.new() -> Film { Film { depths: List.filled(columns * rows, 0) } }

// Off the grid, everything is dry.
pub fn Film.depth(self, column: Int, row: Int) -> F64 {
  claim identical(result, @stored(column, row))
  claim 0.0 <= result <= 1e19

  if 0 <= column < columns and 0 <= row < rows { F64(@depths[row * columns + column]) } else { 0.0 }
}

pub fn Film.is_wet_at(self, spot: Vector) -> Bool {
  // A spot is wet or dry as the depths at the four corners of its square of the grid say.
  claim every column in -1..columns {
    every row in -1..rows {
      if is_in_square(spot, column, row) { @is_judged_by_corners(spot, column, row, result) }
    }
  }

  // Nothing is wet beyond the squares that border the counter.
  claim if result {
    -1.0 <= spot.x / spacing < 161.0 and -1.0 <= spot.y / spacing < 69.0
  }

  at = spot / spacing
  if not (-1.0 <= at.x < F64(columns) and -1.0 <= at.y < F64(rows)) { return false }

  (column, row) = (line_before(at.x), line_before(at.y))
  (across, down) = (at.x - F64(column), at.y - F64(row))
  upper = between(@depth(column, row), @depth(column + 1, row), across)
  lower = between(@depth(column, row + 1), @depth(column + 1, row + 1), across)
  is_wet = between(upper, lower, down) > wet_depth
  proof blends(
    @depth(column, row),
    @depth(column + 1, row),
    @depth(column, row + 1),
    @depth(column + 1, row + 1),
    across,
    down,
  )
  is_wet
}

fn between(from: F64, to: F64, share: F64) -> F64 { from * (1.0 - share) + to * share }

fn line_before(place: F64) -> Int {
  claim every line in -1..columns {
    if F64(line) <= place < F64(line + 1) { result == line }
  }

  place.floor().to_int_clamped(-1, columns)
}

spec fn is_in_square(spot: Vector, column: Int, row: Int) -> Bool {
  require -1 <= column < columns, -1 <= row < rows

  F64(column) <= spot.x / spacing < F64(column + 1) and F64(row) <= spot.y / spacing < F64(row + 1)
}

spec fn Film.is_judged_by_corners(self, spot: Vector, column: Int, row: Int, is_wet: Bool) -> Bool {
  require -1 <= column < columns, -1 <= row < rows

  fits_blend(
    is_wet,
    @stored(column, row),
    @stored(column + 1, row),
    @stored(column, row + 1),
    @stored(column + 1, row + 1),
    spot.x / spacing - F64(column),
    spot.y / spacing - F64(row),
  )
}

// Each corner counts for more as the spot nears it. Rounding may decide a spot that's on the very
// edge of a puddle.
spec fn fits_blend(
  is_wet: Bool,
  nw: F64,
  ne: F64,
  sw: F64,
  se: F64,
  east: F64,
  south: F64,
) -> Bool {
  opaque

  (west, north) = (1.0 - east, 1.0 - south)
  blend = north * west * nw + north * east * ne + south * west * sw + south * east * se
  rounding = 1e-12 * (1.0 + nw + ne + sw + se)
  if is_wet { blend >= wet_depth - rounding } else { blend <= wet_depth + rounding }
}

proof fn blends(nw: F64, ne: F64, sw: F64, se: F64, east: F64, south: F64) {
  require 0.0 <= nw <= 1e19, 0.0 <= ne <= 1e19, 0.0 <= sw <= 1e19, 0.0 <= se <= 1e19
  require east.abs() <= 2.0, south.abs() <= 2.0

  spec depth = between(between(nw, ne, east), between(sw, se, east), south)
  claim fits_blend(depth > wet_depth, nw, ne, sw, se, east, south)
}

spec fn Film.stored(self, column: Int, row: Int) -> F64 {
  if column < 0 or column >= columns or row < 0 or row >= rows { return 0.0 }
  F64(@depths[column + columns * row])
}

// Tops the film up to a round puddle, which is deepest in the middle.
pub fn Film.pour(edit self, center: Vector, radius: F64) {
  for node in nodes_in(square(center, radius + spacing)) {
    inside = radius - place_of(node).distance_to(center)
    depth = (wet_depth + inside * 60.0 + inside * inside.abs() * 12.0).clamp(0.0, puddle_depth)
    @depths[node] = max(@depths[node], depth.to_int_clamped(0, 1000))
  }
}

pub fn Film.wipe(edit self, area: Area, is_wiped: fn(Vector) -> Bool) {
  for node in nodes_in(area) {
    if @depths[node] > 0 and is_wiped(place_of(node)) { @depths[node] = 0 }
  }
}

// A point of a foot has moved, and drags along the liquid that's too deep to cling.
pub fn Film.smear(edit self, from: Vector, to: Vector) {
  claim @depths.sum() == old @depths.sum()

  source = node_near(from) else return
  target = node_near(to) else return
  if source == target or @depths[source] <= clinging_depth { return }

  dragged = (@depths[source] - clinging_depth) * dragged_percent / 100
  @depths[source] -= dragged
  @depths[target] += dragged
}

pub fn square(center: Vector, reach: F64) -> Area {
  Area {
    left: center.x - reach,
    top: center.y - reach,
    right: center.x + reach,
    bottom: center.y + reach,
  }
}

fn place_of(node: Node) -> Vector { xy(F64(node % columns), F64(node / columns)) * spacing }

fn node_near(spot: Vector) -> Node? {
  column = try (spot.x / spacing).round().to_int(0, columns - 1)
  row = try (spot.y / spacing).round().to_int(0, rows - 1)
  row * columns + column
}

fn nodes_in(area: Area) -> List<Node> {
  var nodes = List<Node>()
  for row in first_line(area.top, rows)..first_line(area.bottom, rows) {
    for column in first_line(area.left, columns)..first_line(area.right, columns) {
      nodes.push(row * columns + column)
    }
  }

  nodes
}

// The first of the grid's lines that's at or past this distance.
fn first_line(distance: F64, lines: Size) -> Int {
  (distance / spacing).ceil().to_int_clamped(0, lines)
}
