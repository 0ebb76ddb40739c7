// The shadows that obstacles cast on flat ground, and the cells that they cover.
import ./grid { Grid, Run }
import ./measure { Rect }
import ./plan { Bearing, Obstacle, Tree, Wall }
import ./sun
import ./vector { Vector }

// How shadows fall on the plan: in the direction `away`, whose length is 1, and `stretch` times as
// long as what casts them is high.
pub data Light { away: Vector, stretch: F64 }

pub fn Light.from(direction: sun.Direction, north: Bearing) -> Light {
  bearing = direction.east.atan2(direction.north) + north.to_radians()
  Light {
    away: Vector { x: -bearing.sin(), y: -bearing.cos() },
    stretch: direction.east.hypot(direction.north) / direction.up,
  }
}

// From the foot of something this high to the shadow of its top.
fn Light.reach(self, height: F64) -> Vector { @away.times(height * @stretch) }

// Both shapes are convex, so each crosses a row of cells just once.
pub type Shadow = sweep(Sweep) | oval(Oval)

// All that a convex outline passes over as it slides by `reach`.
pub data Sweep { outline: List<Vector>, reach: Vector }

// An ellipse with half-axes `long` and `short`. The first lies in the direction `along`.
pub data Oval { centre: Vector, along: Vector, long: F64, short: F64 }

pub fn rect_outline(rect: Rect) -> List<Vector> {
  (left, right) = (F64(rect.left), F64(rect.right()))
  (bottom, top) = (F64(rect.bottom), F64(rect.top()))
  [(left, bottom), (right, bottom), (right, top), (left, top)].map(((x, y)) => Vector { x, y })
}

pub fn wall_outline(wall: Wall) -> List<Vector> {
  (start, end) = (Vector.of(wall.start), Vector.of(wall.end))
  along = end.minus(start)
  side = along.across().times(F64(wall.thickness) / 2.0 / along.length())
  [start.minus(side), end.minus(side), end.plus(side), start.plus(side)]
}

// The trunk's shadow is a band from its foot to the middle of the treetop's shadow.
fn tree_shadows(tree: Tree, height: measure.Length, light: Light) -> List<Shadow> {
  foot = Vector.of(tree.centre)
  side = light.away.across().times(F64(tree.trunk) / 2.0)
  half_depth = F64(height - tree.underside(height)) / 2.0
  reach = light.reach(F64(height) - half_depth)
  radius = F64(tree.radius)
  long = radius.hypot(half_depth * light.stretch)
  [
    :sweep(Sweep { outline: [foot.minus(side), foot.plus(side)], reach }),
    :oval(Oval { centre: foot.plus(reach), along: light.away, long, short: radius }),
  ]
}

// An obstacle casts the same kinds of shadow, in the same order, in any light.
pub fn cast(obstacle: Obstacle, light: Light) -> List<Shadow> {
  reach = light.reach(F64(obstacle.height))
  match obstacle.shape {
    :building(rect) => [:sweep(Sweep { outline: rect_outline(rect), reach })]
    :wall(wall) => [:sweep(Sweep { outline: wall_outline(wall), reach })]
    :tree(tree) => tree_shadows(tree, obstacle.height, light)
  }
}

// A range of coordinates, which is empty until it includes one.
data Span { low: F64 = F64.infinity(), high: F64 = -F64.infinity() }

fn Span.around(middle: F64, half: F64) -> Span { Span { low: middle - half, high: middle + half } }

fn Span.include(edit self, value: F64) {
  @low = min(@low, value)
  @high = max(@high, value)
}

// Includes the x at which the line from `start` to `end` passes `y`, if it does. A level line can
// be left out, since other lines meet its ends.
fn Span.include_crossing(edit self, start: Vector, end: Vector, y: F64) {
  if start.y != end.y and min(start.y, end.y) <= y <= max(start.y, end.y) {
    @include(start.x + (end.x - start.x) * (y - start.y) / (end.y - start.y))
  }
}

fn Oval.half_height(self) -> F64 { (@long * @along.y).hypot(@short * @along.x) }

fn Shadow.y_span(self) -> Span {
  match self {
    :oval(oval) => Span.around(oval.centre.y, oval.half_height())
    :sweep(sweep) => {
      var span = Span {}
      for corner in sweep.outline {
        span.include(corner.y)
        span.include(corner.y + sweep.reach.y)
      }

      span
    }
  }
}

fn Oval.x_span(self, y: F64) -> Span {
  half_height = @half_height()
  rise = (y - @centre.y) / half_height
  if rise.abs() > 1.0 { return Span {} }
  lean = (@long * @long - @short * @short) * @along.x * @along.y / half_height
  Span.around(@centre.x + lean * rise, @long * @short / half_height * (1.0 - rise * rise).sqrt())
}

fn Sweep.x_span(self, y: F64) -> Span {
  var span = Span {}
  for at, corner in @outline {
    next = @outline[(at + 1) % @outline.size]
    span.include_crossing(corner, next, y)
    span.include_crossing(corner, corner.plus(@reach), y)
    span.include_crossing(corner.plus(@reach), next.plus(@reach), y)
  }

  span
}

// The cells whose middles are in one of an obstacle's shadows. The runs may overlap.
pub fn shaded_runs(obstacle: Obstacle, light: Light, cells: Grid) -> List<Run> {
  claim every run in result { run.is_in_one_row(cells) }

  var runs = List<Run>()
  for shadow in cast(obstacle, light) {
    y_span = shadow.y_span()
    (first_row, end_row) = cells.between(y_span.low, y_span.high, cells.rows)
    for row in first_row..end_row {
      x_span = match shadow {
        :sweep(sweep) => sweep.x_span(cells.middle(row))
        :oval(oval) => oval.x_span(cells.middle(row))
      }

      (first, end) = cells.between(x_span.low, x_span.high, cells.columns)
      row_start = row * cells.columns
      if first < end {
        runs.push(Run { first: row_start + first, end: row_start + end })
      }
    }
  }

  runs
}
