// The edges of a film's puddles, found by marching squares.
import ./film { Film, columns, spacing }
import ./vector { Vector, xy }

// A place where the edge passes between a deep point of the grid and a shallow one a step away.
data Crossing { column: Int, row: Int, across: Int, down: Int }

// One closed loop round each part that's deeper than the level, and one for each island in it.
pub fn outlines(film: Film, level: F64) -> List<List<Vector>> {
  var loops = List<List<Vector>>(), seen = Set<Int>()
  for node, depth in film.depths {
    if F64(depth) <= level { continue }
    (column, row) = (node % columns, node / columns)
    if not is_deep(film, level, column - 1, row) and not seen.has(node) {
      loops.push(follow(film, level, Crossing { column, row, across: -1, down: 0 }, edit seen))
    }
  }

  loops
}

// Walks once round an edge, and notes each point that it passes on the left.
fn follow(film: Film, level: F64, start: Crossing, edit seen: Set<Int>) -> List<Vector> {
  var points = List<Vector>(), crossing = start
  loop {
    if crossing.across == -1 { seen.add(crossing.row * columns + crossing.column) }
    points.push(place_of(film, level, crossing))
    crossing = next(film, level, crossing)
    if crossing == start { return points }
  }
}

fn next(film: Film, level: F64, crossing: Crossing) -> Crossing {
  Crossing { column, row, across, down } = crossing
  (ahead_column, ahead_row) = (column - down, row + across)
  if is_deep(film, level, ahead_column + across, ahead_row + down) {
    Crossing { column: ahead_column + across, row: ahead_row + down, across: down, down: -across }
  } else if is_deep(film, level, ahead_column, ahead_row) {
    Crossing { column: ahead_column, row: ahead_row, across, down }
  } else {
    Crossing { column, row, across: -down, down: across }
  }
}

fn place_of(film: Film, level: F64, crossing: Crossing) -> Vector {
  Crossing { column, row, across, down } = crossing
  deep = film.depth(column, row)
  share = (deep - level) / (deep - film.depth(column + across, row + down))
  xy(F64(column) + F64(across) * share, F64(row) + F64(down) * share) * spacing
}

fn is_deep(film: Film, level: F64, column: Int, row: Int) -> Bool {
  film.depth(column, row) > level
}
