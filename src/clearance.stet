// Whether a rectangle can stand somewhere without overlapping an obstacle. Touching is allowed.
import ./measure { Length, Point, Rect }
import ./plan { Obstacle, Tree, Wall }

// Whether the point is in the rectangle or on its edge.
pub spec fn is_on(rect: Rect, x: Int, y: Int) -> Bool {
  rect.left <= x <= rect.left + rect.width and rect.bottom <= y <= rect.bottom + rect.depth
}

spec fn squared(n: Int) -> Int { n * n }

proof fn square_grows(small: Int, n: Int) {
  claim if 0 <= small <= n.abs() { squared(small) <= squared(n) }
}

spec fn is_in_disc(centre: Point, diameter: Int, x: Int, y: Int) -> Bool {
  4 * (squared(x - centre.x) + squared(y - centre.y)) < squared(diameter)
}

// Whether x, y is between the ends of the line from 0, 0 to dx, dy, and within half of `thickness`
// of it. `along` and `across` are distances, multiplied by the line's length.
spec fn is_in_band(dx: Int, dy: Int, thickness: Int, x: Int, y: Int) -> Bool {
  (along, across) = (dx * x + dy * y, dx * y - dy * x)
  length_squared = squared(dx) + squared(dy)
  0 < along < length_squared and squared(2 * across) < squared(thickness) * length_squared
}

spec fn is_in_wall(wall: Wall, x: Int, y: Int) -> Bool {
  (dx, dy) = (wall.end.x - wall.start.x, wall.end.y - wall.start.y)
  is_in_band(dx, dy, wall.thickness, x - wall.start.x, y - wall.start.y)
}

spec fn misses_wall(rect: Rect, wall: Wall) -> Bool {
  every x: Int, y: Int { not (is_on(rect, x, y) and is_in_wall(wall, x, y)) }
}

// Whether the obstacle takes up this point of the ground. A treetop does if it leaves no headroom.
pub spec fn takes_up(obstacle: Obstacle, x: Int, y: Int) -> Bool {
  match obstacle.shape {
    :building(base) =>
      base.left < x < base.left + base.width and base.bottom < y < base.bottom + base.depth
    :wall(wall) => is_in_wall(wall, x, y)
    :tree(tree) => is_in_disc(tree.centre, tree.trunk, x, y)
      or (tree.underside(obstacle.height) < plan.headroom
        and is_in_disc(tree.centre, 2 * tree.radius, x, y))
  }
}

pub spec fn overlaps(rect: Rect, obstacle: Obstacle) -> Bool {
  any x: Int, y: Int { is_on(rect, x, y) and takes_up(obstacle, x, y) }
}

fn clears_disc(rect: Rect, centre: Point, diameter: Int) -> Bool {
  require 0 <= diameter <= 2 * measure.max_length
  claim if result {
    every x: Int, y: Int {
      not (is_on(rect, x, y) and is_in_disc(centre, diameter, x, y))
    }
  }

  gap_x = max(max(rect.left - centre.x, centre.x - rect.right()), 0)
  gap_y = max(max(rect.bottom - centre.y, centre.y - rect.top()), 0)
  prove every x: Int, y: Int {
    if is_on(rect, x, y) {
      squared(gap_x) <= squared(x - centre.x) and squared(gap_y) <= squared(y - centre.y)
    }
  }

  4 * (gap_x * gap_x + gap_y * gap_y) >= diameter * diameter
}

// The least and the most that `a * (x - origin.x) + b * (y - origin.y)` comes to on a rectangle.
fn project(rect: Rect, origin: Point, a: Int, b: Int) -> (Int, Int) {
  claim every x: Int, y: Int {
    if is_on(rect, x, y) {
      result.0 <= a * (x - origin.x) + b * (y - origin.y) <= result.1
    }
  }

  (left, right) = (a * (rect.left - origin.x), a * (rect.right() - origin.x))
  (bottom, top) = (b * (rect.bottom - origin.y), b * (rect.top() - origin.y))
  (min(left, right) + min(bottom, top), max(left, right) + max(bottom, top))
}

// Whether the rectangle is beyond one of the wall's ends.
fn clears_ends(rect: Rect, wall: Wall) -> Bool {
  claim if result { misses_wall(rect, wall) }

  (dx, dy) = wall.offset()
  (least, most) = project(rect, wall.start, dx, dy)
  most <= 0 or least >= dx * dx + dy * dy
}

// Whether the rectangle is beyond one of the wall's faces.
fn clears_faces(rect: Rect, wall: Wall) -> Bool {
  claim if result { misses_wall(rect, wall) }

  (dx, dy) = wall.offset()
  (least, most) = project(rect, wall.start, -dy, dx)
  nearest = i128(2 * max(max(least, -most), 0))
  prove every x: Int, y: Int {
    if is_on(rect, x, y) {
      squared(nearest) <= squared(2 * (dx * (y - wall.start.y) - dy * (x - wall.start.x)))
    }
  } by {
    square_grows(nearest, 2 * (dx * (y - wall.start.y) - dy * (x - wall.start.x)))
  }

  nearest * nearest >= i128(wall.thickness * wall.thickness) * (dx * dx + dy * dy)
}

// Whether the range from `low` to `high` on one axis is beyond the corners of a wall. The wall
// starts at 0, and runs `run` along that axis and `slant` along the other. Its corners stick out
// past its middle line by `thickness / 2 * slant / length`.
fn clears_corners(low: Int, high: Int, run: Int, slant: Int, thickness: Length) -> Bool {
  claim if result {
    every p: Int, q: Int {
      not (low <= p <= high and is_in_band(run, slant, thickness, p, q))
    }
  }

  gap = max(low - max(run, 0), min(run, 0) - high)
  overhang = i128(thickness * slant)
  prove every p: Int, q: Int {
    if low <= p <= high and gap >= 0 and is_in_band(run, slant, thickness, p, q) {
      4 * squared(gap) * (squared(run) + squared(slant)) < squared(thickness * slant)
    }
  } by {
    within_corners(run, slant, thickness, p, q, gap)
  }

  gap >= 0 and i128(4 * gap * gap) * (run * run + slant * slant) >= overhang * overhang
}

// No point of a wall is as far past its middle line's ends as its corners are.
proof fn within_corners(dx: Int, dy: Int, thickness: Int, x: Int, y: Int, gap: Int) {
  claim if is_in_band(dx, dy, thickness, x, y) and 0 <= gap <= max(x - max(dx, 0), min(dx, 0) - x) {
    4 * squared(gap) * (squared(dx) + squared(dy)) < squared(thickness * dy)
  }

  if is_in_band(dx, dy, thickness, x, y) and 0 <= gap <= max(x - max(dx, 0), min(dx, 0) - x) {
    (along, across) = (dx * x + dy * y, dx * y - dy * x)
    length_squared = squared(dx) + squared(dy)
    prove x * length_squared == along * dx - across * dy
    prove min(dx, 0) * length_squared <= along * dx <= max(dx, 0) * length_squared
    prove gap * length_squared <= (across * dy).abs()
    square_grows(gap * length_squared, across * dy)
    prove dy != 0
    prove squared(2 * across) * squared(dy) < squared(thickness) * length_squared * squared(dy)
    prove 4 * squared(gap) * length_squared * length_squared
      < squared(thickness * dy) * length_squared
  }
}

// Two rectangles are apart just if there's a gap between them along one of their sides.
fn clears_wall(rect: Rect, wall: Wall) -> Bool {
  claim if result { misses_wall(rect, wall) }

  (dx, dy) = wall.offset()
  (x, y) = (wall.start.x, wall.start.y)

  // The last test swaps x and y, which leaves the same points in the wall.
  prove every p: Int, q: Int {
    if is_in_wall(wall, p, q) { is_in_band(dy, dx, wall.thickness, q - y, p - x) }
  }

  clears_ends(rect, wall)
    or clears_faces(rect, wall)
    or clears_corners(rect.left - x, rect.right() - x, dx, dy, wall.thickness)
    or clears_corners(rect.bottom - y, rect.top() - y, dy, dx, wall.thickness)
}

pub fn is_clear(rect: Rect, obstacle: Obstacle) -> Bool {
  claim if result { not overlaps(rect, obstacle) }

  match obstacle.shape {
    :building(base) => rect.right() <= base.left
      or base.right() <= rect.left
      or rect.top() <= base.bottom
      or base.top() <= rect.bottom
    :wall(wall) => clears_wall(rect, wall)
    :tree(tree) => clears_disc(rect, tree.centre, tree.trunk)
      and (tree.underside(obstacle.height) >= plan.headroom
        or clears_disc(rect, tree.centre, 2 * tree.radius))
  }
}
