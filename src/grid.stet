// The ground, cut into square cells. They're numbered row by row from the bottom left corner.
import ./measure { Extent, Length, Rect }

// This many take about a gigabyte to search for a bench.
pub const max_cells = 4_000_000

pub type Count = Int where 1 <= it <= max_cells

// If the ground isn't a whole number of cells, the grid ends within half a cell of its edge.
pub data Grid { cell: Length, columns: Count, rows: Count } where columns * rows <= max_cells

// The cells from `first` up to but not including `end`, which are all in one row.
pub data Run { first: Size, end: Size } where first <= end

pub spec fn Run.is_in_one_row(self, cells: Grid) -> Bool {
  @first % cells.columns + @end - @first <= cells.columns
}

pub spec fn is_covered(cell: Int, runs: [Run]) -> Bool {
  any run in runs { run.first <= cell < run.end }
}

pub type NoGrid = too_coarse | too_fine

pub fn Grid.over(ground: Extent, cell: Length) -> Grid {
  claim if succeeds { result.cell == cell and result.fits(ground) }

  // No cell's sun is that of a point off the ground.
  claim if succeeds {
    (2 * result.columns - 1) * cell < 2 * ground.width
      and (2 * result.rows - 1) * cell < 2 * ground.depth
  }

  claim fails NoGrid.too_coarse == (2 * min(ground.width, ground.depth) <= cell)

  columns = middles_within(ground.width, cell)
  rows = middles_within(ground.depth, cell)
  if columns == 0 or rows == 0 { fail NoGrid.too_coarse }
  if columns * rows > max_cells { fail NoGrid.too_fine }
  Grid { cell, columns, rows }
}

pub fn Grid.size(self) -> Size { @columns * @rows }

// Whether it has just the cells whose middles are on the ground.
pub spec fn Grid.fits(self, ground: Extent) -> Bool {
  @columns == @middles_within(ground.width) and @rows == @middles_within(ground.depth)
}

// Whether the place starts on a corner of a cell, and each middle that it covers is on the grid.
pub spec fn Grid.holds(self, place: Rect) -> Bool {
  place.left % @cell == 0
    and place.bottom % @cell == 0
    and 0 <= place.left / @cell <= @columns - @middles_within(place.width)
    and 0 <= place.bottom / @cell <= @rows - @middles_within(place.depth)
}

// The coordinate of the middle of a row or a column.
pub fn Grid.middle(self, index: Int) -> F64 { (F64(index) + 0.5) * F64(@cell) }

// How many cells have their middles less than this far from the edge of the first.
pub fn middles_within(length: Length, cell: Length) -> Size {
  claim every index: Size { (index < result) == ((2 * index + 1) * cell < 2 * length) }

  (2 * length + cell - 1) / (2 * cell)
}

pub fn Grid.middles_within(self, length: Length) -> Size { middles_within(length, @cell) }

// How many cells' middles are covered by something of this size that starts on a corner of a cell.
pub fn Grid.covered_by(self, size: Extent) -> Int {
  @middles_within(size.width) * @middles_within(size.depth)
}

// Of `count` rows or columns, the range whose middles are from `low` to `high`. Shadows reach past
// the ground, so the range is cut off at its edges.
pub fn Grid.between(self, low: F64, high: F64, count: Count) -> (Size, Size) {
  first = (low / F64(@cell) - 0.5).ceil().to_int_clamped(0, count)
  end = (high / F64(@cell) + 0.5).floor().to_int_clamped(first, count)
  (first, end)
}

test "a grid has the cells whose middles are on the ground" {
  grid = Grid.over(Extent { width: each(876, 1000, 1125), depth: 600 }, 250)
  expect grid == Grid { cell: 250, columns: 4, rows: 2 }
  expect Grid.over(Extent { width: 2001, depth: 2000 }, 1) fails :too_fine
  expect Grid.over(Extent { width: 1000, depth: 125 }, 250) fails :too_coarse
}

test "a cell is in a range if its middle is" {
  grid = Grid { cell: 100, columns: 10, rows: 1 }
  expect grid.between(50.0, 250.0, 10) == (0, 3)
  expect grid.between(51.0, 249.0, 10) == (1, 2)
  expect grid.between(-1e30, 1e30, 10) == (0, 10)
  expect grid.between(2000.0, 3000.0, 10) == (10, 10)
}
