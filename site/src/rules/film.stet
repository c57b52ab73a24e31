// One liquid's depth all over the counter, kept at the points of a fine grid. Depths are whole
// numbers, so that moving liquid about can't round any of it away.
import ./counter { Area }
import ./vector { Vector, xy }

pub const spacing = 1.25
pub const columns = 161
pub const rows = 69

// A spot is wet where the depth is more than this. The picture's outlines are drawn at it too.
pub const wet_depth = 39.5

// This much clings to the steel when a foot goes by, which is what leaves a streak.
const clinging_depth = 70

// How much of the rest a foot drags along with it.
const dragged_percent = 96

const puddle_depth = 260.0

type Node = Int where 0 <= it < columns * rows

pub type Film { pub readonly depths: List<Int> }
  claim @depths.size == columns * rows
  claim every depth in @depths { depth >= 0 }

pub fn Film.new() -> Film { Film { depths: List.filled(columns * rows, 0) } }

// Off the grid, everything is dry.
pub fn Film.depth(self, column: Int, row: Int) -> F64 {
  if 0 <= column < columns and 0 <= row < rows { F64(@depths[row * columns + column]) } else { 0.0 }
}

pub fn Film.is_wet_at(self, spot: Vector) -> Bool {
  at = spot / spacing
  (column, row) = (at.x.floor().to_int_clamped(-2, columns), at.y.floor().to_int_clamped(-2, rows))
  (across, down) = (at.x - F64(column), at.y - F64(row))
  upper = @depth(column, row) * (1.0 - across) + @depth(column + 1, row) * across
  lower = @depth(column, row + 1) * (1.0 - across) + @depth(column + 1, row + 1) * across
  upper * (1.0 - down) + lower * down > wet_depth
}

// Tops the film up to a round puddle, which is deepest in the middle.
pub fn Film.pour(edit self, center: Vector, radius: F64) {
  for node in nodes_in(square(center, radius + spacing)) {
    inside = radius - place_of(node).distance_to(center)
    depth = (wet_depth + inside * 60.0 + inside * inside.abs() * 12.0).clamp(0.0, puddle_depth)
    @depths[node] = max(@depths[node], depth.to_int_clamped(0, 1000))
  }
}

pub fn Film.wipe(edit self, area: Area, is_wiped: fn(Vector) -> Bool) {
  for node in nodes_in(area) {
    if @depths[node] > 0 and is_wiped(place_of(node)) { @depths[node] = 0 }
  }
}

// A point of a foot has moved, and drags along the liquid that's too deep to cling.
pub fn Film.smear(edit self, from: Vector, to: Vector) {
  claim @depths.sum() == old @depths.sum()

  source = node_near(from) else return
  target = node_near(to) else return
  if source == target or @depths[source] <= clinging_depth { return }

  dragged = (@depths[source] - clinging_depth) * dragged_percent / 100
  @depths[source] -= dragged
  @depths[target] += dragged
}

pub fn square(center: Vector, reach: F64) -> Area {
  Area {
    left: center.x - reach,
    top: center.y - reach,
    right: center.x + reach,
    bottom: center.y + reach,
  }
}

fn place_of(node: Node) -> Vector { xy(F64(node % columns), F64(node / columns)) * spacing }

fn node_near(spot: Vector) -> Node? {
  column = try (spot.x / spacing).round().to_int(0, columns - 1)
  row = try (spot.y / spacing).round().to_int(0, rows - 1)
  row * columns + column
}

fn nodes_in(area: Area) -> List<Node> {
  var nodes = List<Node>()
  for row in first_line(area.top, rows)..first_line(area.bottom, rows) {
    for column in first_line(area.left, columns)..first_line(area.right, columns) {
      nodes.push(row * columns + column)
    }
  }

  nodes
}

// The first of the grid's lines that's at or past this distance.
fn first_line(distance: F64, lines: Size) -> Int {
  (distance / spacing).ceil().to_int_clamped(0, lines)
}
