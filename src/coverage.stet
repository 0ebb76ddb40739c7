// How much shade falls on a rectangle whose bottom left corner is on a corner of a cell. Its shade
// is the total of the shaded minutes of the cells whose middles it covers. Other cells mustn't
// count, even in part, since their middles may be inside a wall that the rectangle only touches.
import ./grid { Grid }
import ./measure { Extent, Rect }

part proofs/coverage

// Whether the cell's middle is inside the place. Lengths are doubled, to keep them whole.
spec fn is_under(cells: Grid, place: Rect, cell: Int) -> Bool {
  (column, row) = (cell % cells.columns, cell / cells.columns)
  2 * place.left < (2 * column + 1) * cells.cell < 2 * (place.left + place.width)
    and 2 * place.bottom < (2 * row + 1) * cells.cell < 2 * (place.bottom + place.depth)
}

// The cells that count toward a place's shade.
pub spec fn counted_cells(cells: Grid, place: Rect) -> [Int] {
  opaque

  range_list(0, cells.columns * cells.rows).filter(cell => is_under(cells, place, cell))
}

spec fn shade_in_row(shaded: [u32], cells: Grid, width: Int, column: Int, row: Int) -> Int {
  range_list(0, width).sum(across => Int(shaded.get(row * cells.columns + column + across) else 0))
}

// A position's shade, row by row. `shade_is_of_counted_cells` ties this to `counted_cells`.
pub spec fn shade_on(shaded: [u32], cells: Grid, size: Extent, column: Int, row: Int) -> Int {
  range_list(0, cells.middles_within(size.depth)).sum(up => {
    shade_in_row(shaded, cells, cells.middles_within(size.width), column, row + up)
  })
}

// The shade on a strip that's `width` cells wide and one deep.
fn strip(shaded: [u32], cells: Grid, width: Size, column: Size, row: Size) -> Int {
  claim result == shade_in_row(shaded, cells, width, column, row)

  var total = 0
  for across in 0..width { total += shaded[row * cells.columns + column + across] }

  total
}

// Returns the shade at each of the lowest `rows` positions in a column. They share their strips, so
// each takes time for the rectangle's width plus its depth, and not for its area.
pub fn up_column(shaded: [u32], cells: Grid, size: Extent, column: Size, rows: Size) -> List<Int> {
  claim result.size == rows
  claim every row in 0..rows { result[row] == shade_on(shaded, cells, size, column, row) }

  (width, depth) = (cells.middles_within(size.width), cells.middles_within(size.depth))
  strips = List.filled_by(cells.rows, row => strip(shaded, cells, width, column, row))
  var totals = List<Int>()
  for row in 0..rows {
    var total = 0
    for up in 0..depth {
      invariant total
        == range_list(0, up).sum(done => shade_in_row(shaded, cells, width, column, row + done))

      total += strips[row + up]
    }

    totals.push(total)
  }

  totals
}

test "a cell counts if its middle is covered" {
  cells = Grid { cell: 10, columns: 3, rows: 2 }
  shaded: List<u32> = [1, 2, 3, 4, 5, 6]
  expect up_column(shaded, cells, Extent { width: 10, depth: 10 }, 2, 2) == [3, 6]
  expect up_column(shaded, cells, Extent { width: 16, depth: 15 }, 1, 1) == [2 + 3]
  expect up_column(shaded, cells, Extent { width: 16, depth: 16 }, 1, 1) == [2 + 3 + 5 + 6]
}
