// The ground, cut into square cells. They're numbered row by row from the bottom left corner.
import ./measure { Extent, Length, Rect }

// This many take about a gigabyte to search for a bench.
pub const max_cells = 4_000_000

pub type Count = Int where 1 <= it <= max_cells

// If the ground isn't a whole number of cells, the last row or column hangs over its edge.
pub data Grid { cell: Length, columns: Count, rows: Count } where columns * rows <= max_cells

// The cells from `first` up to but not including `end`, which are all in one row.
pub data Run { first: Size, end: Size } where first <= end

pub spec fn Run.is_in_one_row(self, cells: Grid) -> Bool {
  @first % cells.columns + @end - @first <= cells.columns
}

// Returns none if there would be too many cells.
pub fn Grid.over(ground: Extent, cell: Length) -> Grid? {
  claim if result is some(cells) { cells.cell == cell and cells.spans(ground) }

  // No cell's sun is that of a point off the ground.
  claim if result is some(cells) {
    (2 * cells.columns - 1) * cell < 2 * ground.width
      and (2 * cells.rows - 1) * cell < 2 * ground.depth
  }

  columns = ground.width.ceil_div(cell)
  rows = ground.depth.ceil_div(cell)
  if columns * rows > max_cells { return none }
  Grid { cell, columns, rows }
}

pub fn Grid.size(self) -> Size { @columns * @rows }

pub fn Grid.spans(self, ground: Extent) -> Bool {
  ground.width <= @columns * @cell and ground.depth <= @rows * @cell
}

// Whether the place starts on a corner of a cell, and is all on the grid.
pub spec fn Grid.holds(self, place: Rect) -> Bool {
  place.left % @cell == 0
    and place.bottom % @cell == 0
    and 0 <= place.left <= @columns * @cell - place.width
    and 0 <= place.bottom <= @rows * @cell - place.depth
}

// The coordinate of the middle of a row or a column.
pub fn Grid.middle(self, index: Int) -> F64 { (F64(index) + 0.5) * F64(@cell) }

// How many cells have their middles less than this far from the edge of the first.
pub fn Grid.middles_within(self, length: Length) -> Size {
  claim every index: Size { (index < result) == ((2 * index + 1) * @cell < 2 * length) }

  (2 * length + @cell - 1) / (2 * @cell)
}

// How many cells' middles are covered by something of this size that starts on a corner of a cell.
pub fn Grid.covered_by(self, size: Extent) -> Int {
  @middles_within(size.width) * @middles_within(size.depth)
}

// Of `count` rows or columns, the range whose middles are from `low` to `high`. Shadows reach past
// the ground, so the range is cut off at its edges.
pub fn Grid.between(self, low: F64, high: F64, count: Count) -> (Size, Size) {
  first = (low / F64(@cell) - 0.5).ceil().to_int_clamped(0, count)
  end = (high / F64(@cell) + 0.5).floor().to_int_clamped(first, count)
  (first, end)
}

test "a grid covers the whole ground" {
  grid = Grid.over(Extent { width: 1000, depth: 600 }, 250)
  expect grid == Grid { cell: 250, columns: 4, rows: 3 }
  expect Grid.over(Extent { width: 2001, depth: 2000 }, 1) is none
}

test "a cell is in a range if its middle is" {
  grid = Grid { cell: 100, columns: 10, rows: 1 }
  expect grid.between(50.0, 250.0, 10) == (0, 3)
  expect grid.between(51.0, 249.0, 10) == (1, 2)
  expect grid.between(-1e30, 1e30, 10) == (0, 10)
  expect grid.between(2000.0, 3000.0, 10) == (10, 10)
}
