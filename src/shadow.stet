// The shadows that obstacles cast on flat ground, and the cells that they cover.
import time
import ./grid { Grid, Run, is_covered }
import ./measure { Rect }
import ./plan { Bearing, Obstacle, Tree, Wall }
import ./sun
import ./vector { Vector }

// How shadows fall on the plan: in the direction `away`, whose length is 1, and `stretch` times as
// long as what casts them is high. The date says which trees are bare.
pub data Light { date: time.Date, away: Vector, stretch: F64 }

pub fn Light.from(sample: sun.Sample, north: Bearing) -> Light {
  direction = sample.sun
  bearing = direction.east.atan2(direction.north) + north.to_radians()
  Light {
    date: sample.date,
    away: Vector { x: -bearing.sin(), y: -bearing.cos() },
    stretch: direction.east.hypot(direction.north) / direction.up,
  }
}

// From the foot of something this high to the shadow of its top.
fn Light.reach(self, height: F64) -> Vector { @away.times(height * @stretch) }

// Both shapes are convex, so each crosses a row of cells just once.
pub type Shadow = sweep(Sweep) | oval(Oval)

// All that a convex outline passes over as it slides by `reach`.
pub data Sweep { outline: List<Vector>, reach: Vector }

// An ellipse with half-axes `long` and `short`. The first lies in the direction `along`.
pub data Oval { centre: Vector, along: Vector, long: F64, short: F64 }

pub fn rect_outline(rect: Rect) -> List<Vector> {
  (left, right) = (F64(rect.left), F64(rect.right()))
  (bottom, top) = (F64(rect.bottom), F64(rect.top()))
  [(left, bottom), (right, bottom), (right, top), (left, top)].map(((x, y)) => Vector { x, y })
}

pub fn wall_outline(wall: Wall) -> List<Vector> {
  (start, end) = (Vector.of(wall.start), Vector.of(wall.end))
  along = end.minus(start)
  side = along.across().times(F64(wall.thickness) / 2.0 / along.length())
  [start.minus(side), end.minus(side), end.plus(side), start.plus(side)]
}

// The trunk's shadow is a band from its foot to the middle of the treetop's shadow.
fn tree_shadows(tree: Tree, height: measure.Length, light: Light) -> List<Shadow> {
  foot = Vector.of(tree.centre)
  side = light.away.across().times(F64(tree.trunk) / 2.0)
  half_depth = F64(height - tree.underside(height)) / 2.0
  reach = light.reach(F64(height) - half_depth)
  radius = F64(tree.radius)
  long = radius.hypot(half_depth * light.stretch)
  [
    :sweep(Sweep { outline: [foot.minus(side), foot.plus(side)], reach }),
    :oval(Oval { centre: foot.plus(reach), along: light.away, long, short: radius }),
  ]
}

// An obstacle casts the same kinds of shadow, in the same order, all day.
pub fn cast(obstacle: Obstacle, light: Light) -> List<Shadow> {
  if obstacle.is_bare(light.date) { return [] }
  reach = light.reach(F64(obstacle.height))
  match obstacle.shape {
    :building(rect) => [:sweep(Sweep { outline: rect_outline(rect), reach })]
    :wall(wall) => [:sweep(Sweep { outline: wall_outline(wall), reach })]
    :tree(tree) => tree_shadows(tree, obstacle.height, light)
  }
}

// A range of coordinates, which is empty until it includes one.
data Span { low: F64 = F64.infinity(), high: F64 = -F64.infinity() }

fn Span.around(middle: F64, half: F64) -> Span { Span { low: middle - half, high: middle + half } }

fn Span.include(edit self, value: F64) {
  @low = min(@low, value)
  @high = max(@high, value)
}

// Includes the x at which the line from `start` to `end` passes `y`, if it does. A level line can
// be left out, since other lines meet its ends.
fn Span.include_crossing(edit self, start: Vector, end: Vector, y: F64) {
  if start.y != end.y and min(start.y, end.y) <= y <= max(start.y, end.y) {
    @include(start.x + (end.x - start.x) * (y - start.y) / (end.y - start.y))
  }
}

fn Oval.half_height(self) -> F64 { (@long * @along.y).hypot(@short * @along.x) }

fn Shadow.y_span(self) -> Span {
  match self {
    :oval(oval) => Span.around(oval.centre.y, oval.half_height())
    :sweep(sweep) => {
      var span = Span {}
      for corner in sweep.outline {
        span.include(corner.y)
        span.include(corner.y + sweep.reach.y)
      }

      span
    }
  }
}

fn Oval.x_span(self, y: F64) -> Span {
  half_height = @half_height()
  rise = (y - @centre.y) / half_height
  if rise.abs() > 1.0 { return Span {} }
  lean = (@long * @long - @short * @short) * @along.x * @along.y / half_height
  Span.around(@centre.x + lean * rise, @long * @short / half_height * (1.0 - rise * rise).sqrt())
}

fn Sweep.x_span(self, y: F64) -> Span {
  var span = Span {}
  for at, corner in @outline {
    next = @outline[(at + 1) % @outline.size]
    span.include_crossing(corner, next, y)
    span.include_crossing(corner, corner.plus(@reach), y)
    span.include_crossing(corner.plus(@reach), next.plus(@reach), y)
  }

  span
}

// The range of rows whose middles the shadow crosses.
fn Shadow.rows(self, cells: Grid) -> (Size, Size) {
  claim result.1 <= cells.rows

  span = @y_span()
  cells.between(span.low, span.high, cells.rows)
}

// The range of columns whose middles it covers in one of those rows.
fn Shadow.columns(self, cells: Grid, row: Int) -> (Size, Size) {
  claim result.1 <= cells.columns

  span = match self {
    :sweep(sweep) => sweep.x_span(cells.middle(row))
    :oval(oval) => oval.x_span(cells.middle(row))
  }

  cells.between(span.low, span.high, cells.columns)
}

spec fn Shadow.covers(self, cells: Grid, cell: Int) -> Bool {
  (column, row) = (cell % cells.columns, cell / cells.columns)
  cell >= 0
    and @rows(cells).0 <= row < @rows(cells).1
    and @columns(cells, row).0 <= column < @columns(cells, row).1
}

fn Shadow.runs(self, cells: Grid, bottom: Int, top: Int) -> List<Run> {
  claim every run in result { run.is_in_one_row(cells) }
  claim every cell: Int {
    is_covered(cell, result) == (bottom <= cell / cells.columns < top and @covers(cells, cell))
  }

  (first_row, end_row) = @rows(cells)
  var runs = List<Run>()
  for row in max(first_row, bottom)..min(end_row, top) {
    invariant every cell: Int {
      is_covered(cell, runs) == (bottom <= cell / cells.columns < row and @covers(cells, cell))
    }

    (first, end) = @columns(cells, row)
    row_start = row * cells.columns
    if first < end {
      runs.push(Run { first: row_start + first, end: row_start + end })
    }
  }

  runs
}

// Whether the cell's middle is in one of the obstacle's shadows. The geometry is only tested.
pub spec fn falls_on(obstacle: Obstacle, light: Light, cells: Grid, cell: Int) -> Bool {
  any shadow in cast(obstacle, light) { shadow.covers(cells, cell) }
}

// The cells that an obstacle shades, in the rows from `bottom` up to but not including `top`. The
// runs may overlap.
pub fn shaded_runs(
  obstacle: Obstacle,
  light: Light,
  cells: Grid,
  bottom: Int,
  top: Int,
) -> List<Run> {
  claim every run in result { run.is_in_one_row(cells) }
  claim every cell: Int {
    is_covered(cell, result)
      == (bottom <= cell / cells.columns < top and falls_on(obstacle, light, cells, cell))
  }

  cast(obstacle, light).flat_map(shadow => shadow.runs(cells, bottom, top))
}
