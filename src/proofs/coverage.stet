// The cells that count toward a place's shade are a block of whole rows and columns.
part of coverage

// The cells of `depth` rows from the cell `first` up, each `width` long.
pub spec fn block(first: Int, width: Int, depth: Int, columns: Int) -> [Int] {
  claim if width >= 0 and depth >= 0 { result.size == width * depth }

  if depth <= 0 { return [] }
  start = first + (depth - 1) * columns
  block(first, width, depth - 1, columns) + range_list(start, start + width)
}

pub spec fn block_under(cells: Grid, place: Rect) -> [Int] {
  first = place.bottom / cells.cell * cells.columns + place.left / cells.cell
  block(first, cells.middles_within(place.width), cells.middles_within(place.depth), cells.columns)
}

proof fn row_has(column: Int, row: Int, width: Int, columns: Int, cell: Int) {
  require 0 <= column <= columns - width, row >= 0, columns > 0
  claim range_list(row * columns + column, row * columns + column + width).has(cell)
    == (cell >= 0 and column <= cell % columns < column + width and cell / columns == row)
}

proof fn block_has(column: Int, row: Int, width: Int, depth: Int, columns: Int, cell: Int) {
  require 0 <= column <= columns - width, row >= 0, columns > 0
  claim block(row * columns + column, width, depth, columns).has(cell)
    == (cell >= 0
      and column <= cell % columns < column + width
      and row <= cell / columns < row + depth)

  if depth > 0 {
    block_has(column, row, width, depth - 1, columns, cell)
    row_has(column, row + depth - 1, width, columns, cell)
  }
}

proof fn block_rises(first: Int, width: Int, depth: Int, columns: Int) {
  require 0 <= width <= columns
  claim block(first, width, depth, columns).strictly_sorted((a, b) => a < b)
  claim every cell in block(first, width, depth, columns) { cell < first + depth * columns }

  if depth > 0 { block_rises(first, width, depth - 1, columns) }
}

// Of a grid's `count` rows or columns, those whose middles are within `length` of `start`.
proof fn middles_from(cells: Grid, start: Int, length: measure.Length, index: Int) {
  require start >= 0, start % cells.cell == 0
  claim (2 * start < (2 * index + 1) * cells.cell < 2 * (start + length))
    == (start / cells.cell <= index < start / cells.cell + cells.middles_within(length))
}

proof fn block_under_has(cells: Grid, place: Rect, cell: Int) {
  require cells.holds(place)
  claim block_under(cells, place).has(cell)
    == (0 <= cell < cells.size() and is_under(cells, place, cell))

  (width, depth) = (cells.middles_within(place.width), cells.middles_within(place.depth))
  block_has(place.left / cells.cell, place.bottom / cells.cell, width, depth, cells.columns, cell)
  middles_from(cells, place.left, place.width, cell % cells.columns)
  middles_from(cells, place.bottom, place.depth, cell / cells.columns)
}

proof fn counted_cells_has(cells: Grid, place: Rect, cell: Int) {
  claim counted_cells(cells, place).has(cell)
    == (0 <= cell < cells.size() and is_under(cells, place, cell))

  prove if 0 <= cell < cells.size() { range_list(0, cells.size())[cell] == cell }
}

pub proof fn counted_cells_are_a_block(cells: Grid, place: Rect) {
  require cells.holds(place)
  claim counted_cells(cells, place) == block_under(cells, place)
  claim every cell in counted_cells(cells, place) { 0 <= cell < cells.size() }

  (counted, rows) = (counted_cells(cells, place), block_under(cells, place))
  prove every cell in counted { rows.has(cell) } by { counted_cells_has(cells, place, cell) }

  prove every cell in rows { counted.has(cell) } by { block_under_has(cells, place, cell) }

  first = place.bottom / cells.cell * cells.columns + place.left / cells.cell
  block_rises(
    first,
    cells.middles_within(place.width),
    cells.middles_within(place.depth),
    cells.columns,
  )
  same_members_sorted(counted, rows, (a, b) => a < b)
}

proof fn block_total(shaded: [u32], cells: Grid, width: Int, depth: Int, column: Int, row: Int) {
  claim range_list(0, depth).sum(up => shade_in_row(shaded, cells, width, column, row + up))
    == block(row * cells.columns + column, width, depth, cells.columns)
      .sum(cell => Int(shaded.get(cell) else 0))

  if depth > 0 { block_total(shaded, cells, width, depth - 1, column, row) }
}

pub proof fn shade_is_of_counted_cells(shaded: [u32], cells: Grid, place: Rect) {
  require cells.holds(place)

  spec size = Extent { width: place.width, depth: place.depth }
  claim shade_on(shaded, cells, size, place.left / cells.cell, place.bottom / cells.cell)
    == counted_cells(cells, place).sum(cell => Int(shaded.get(cell) else 0))

  (width, depth) = (cells.middles_within(place.width), cells.middles_within(place.depth))
  counted_cells_are_a_block(cells, place)
  block_total(shaded, cells, width, depth, place.left / cells.cell, place.bottom / cells.cell)
}
