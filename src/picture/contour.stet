// Outlines the parts of a table of numbers that are above a level, by marching squares.
import /src/vector { Vector }

// The values are row by row. In the outlines, the one in a column and a row is at that x and y.
pub data Field { columns: Size, rows: Size, values: List<F64> } where values.size == columns * rows

data Node { column: Int, row: Int }

fn Field.at(self, node: Node) -> F64? {
  if 0 <= node.column < @columns and 0 <= node.row < @rows {
    @values[node.row * @columns + node.column]
  } else {
    none
  }
}

fn Field.is_above(self, node: Node, level: F64) -> Bool {
  @at(node) is some(value) and value > level
}

// A side of a square that an outline crosses, with one end above the level and the other not.
data Crossing { above: Node, below: Node }

// Beyond the table's edge, an outline runs one whole step outside it.
fn Field.position(self, crossing: Crossing, level: F64) -> Vector {
  Crossing { above, below } = crossing
  part = match (@at(above), @at(below)) {
    (some(high), some(low)) => (high - level) / (high - low)
    else => 1.0
  }

  Vector {
    x: F64(above.column) + part * F64(below.column - above.column),
    y: F64(above.row) + part * F64(below.row - above.row),
  }
}

// For each crossing, the next one along its outline.
fn Field.links(self, level: F64) -> Map<Crossing, Crossing> {
  var links = Map<Crossing, Crossing>()
  for row in -1..@rows {
    for column in -1..@columns {
      corners = [
        Node { column, row },
        Node { column: column + 1, row },
        Node { column: column + 1, row: row + 1 },
        Node { column, row: row + 1 },
      ]

      var high = [false; 4]
      for at, corner in corners { high[at] = @is_above(corner, level) }
      for side in 0..4 {
        if not high[side] or high[(side + 1) % 4] { continue }

        // Going round the square, the outline comes in here and leaves where the corners next rise.
        var rise = side + 2
        while not high[rise % 4] { rise += 1 }
        entry = Crossing { above: corners[side], below: corners[(side + 1) % 4] }
        links[entry] = Crossing { above: corners[rise % 4], below: corners[(rise - 1) % 4] }
      }
    }
  }

  links
}

// Closed outlines. A point is above the level if it's inside an odd number of them.
pub fn Field.outlines(self, level: F64) -> List<List<Vector>> {
  var links = @links(level), outlines = List<List<Vector>>()
  for start in links.keys() {
    var outline = List<Vector>(), crossing = start
    while links.swap_remove(crossing) is some(next) {
      outline.push(@position(crossing, level))
      crossing = next
    }

    if not outline.is_empty() { outlines.push(outline) }
  }

  outlines
}

fn distance_to_line(point: Vector, start: Vector, end: Vector) -> F64 {
  (along, offset) = (end.minus(start), point.minus(start))
  part = if along.dot(along) == 0.0 { 0.0 } else { offset.dot(along) / along.dot(along) }
  offset.minus(along.times(part.clamp(0.0, 1.0))).length()
}

// Drops points that are within `tolerance` of the line through those that are kept.
pub fn simplified(points: [Vector], tolerance: F64) -> List<Vector> {
  if points.size <= 2 { return copy points }
  (first, last) = (points[0], points[points.size - 1])
  inner = points[1..points.size - 1].find_max_by(point => distance_to_line(point, first, last))
  farthest = 1 + (inner else panic("there's a point between the ends"))
  if distance_to_line(points[farthest], first, last) <= tolerance { return [first, last] }
  simplified(points[..farthest + 1], tolerance) + simplified(points[farthest..], tolerance)[1..]
}
