// How much shade falls on a rectangle whose bottom left corner is on a corner of a cell. Shade is
// an area times a time, in square millimetres times minutes, so part of a cell counts in part.
import ./grid { Grid }
import ./measure { Extent, Length }

// How much of a length lies in the cell that's `index` cells from its start.
spec fn part(length: Length, cell: Length, index: Int) -> Int { min(cell, length - index * cell) }

spec fn shade_in_row(shaded: [u16], cells: Grid, width: Length, column: Int, row: Int) -> Int {
  range_list(0, width.ceil_div(cells.cell)).sum(across => {
    part(width, cells.cell, across) * (shaded.get(row * cells.columns + column + across) else 0)
  })
}

// What the claims mean by a position's shade: each cell's shaded minutes, times the area of it
// that the rectangle covers.
pub spec fn shade_on(shaded: [u16], cells: Grid, size: Extent, column: Int, row: Int) -> Int {
  range_list(0, size.depth.ceil_div(cells.cell)).sum(up => {
    part(size.depth, cells.cell, up) * shade_in_row(shaded, cells, size.width, column, row + up)
  })
}

// The shade on a strip that's one cell deep.
fn strip(shaded: [u16], cells: Grid, width: Length, column: Size, row: Size) -> Int {
  claim result == shade_in_row(shaded, cells, width, column, row)

  var total = 0
  for across in 0..width.ceil_div(cells.cell) {
    invariant total == range_list(0, across).sum(done => {
      part(width, cells.cell, done) * (shaded.get(row * cells.columns + column + done) else 0)
    })

    total += min(cells.cell, width - across * cells.cell)
      * shaded[row * cells.columns + column + across]
  }

  total
}

// Returns the shade at each of the lowest `rows` positions in a column. They share their strips, so
// each takes time for the rectangle's width plus its depth, and not for its area.
pub fn up_column(shaded: [u16], cells: Grid, size: Extent, column: Size, rows: Size) -> List<Int> {
  claim result.size == rows
  claim every row in 0..rows { result[row] == shade_on(shaded, cells, size, column, row) }

  strips = List.filled_by(cells.rows, row => strip(shaded, cells, size.width, column, row))
  var totals = List<Int>()
  for row in 0..rows {
    var total = 0
    for up in 0..size.depth.ceil_div(cells.cell) {
      invariant total == range_list(0, up).sum(done => {
        part(size.depth, cells.cell, done)
          * shade_in_row(shaded, cells, size.width, column, row + done)
      })

      total += min(cells.cell, size.depth - up * cells.cell) * strips[row + up]
    }

    totals.push(total)
  }

  totals
}

test "part of a cell counts in part" {
  cells = Grid { cell: 10, columns: 3, rows: 2 }
  shaded: List<u16> = [1, 2, 3, 4, 5, 6]
  expect up_column(shaded, cells, Extent { width: 10, depth: 10 }, 2, 2) == [300, 600]
  expect up_column(shaded, cells, Extent { width: 15, depth: 12 }, 1, 1)
    == [100 * 2 + 50 * 3 + 20 * 5 + 10 * 6]
}
