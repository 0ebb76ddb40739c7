// Whether a rectangle can stand somewhere without overlapping an obstacle. Touching is allowed.
import ./measure { Length, Point, Rect }
import ./plan { Obstacle, Tree, Wall }
import ./proofs/fractions { Fraction, is_less, over }
import ./proofs/separation { Pair, Range, mixed }

part proofs/clearance

// The point that's at x / scale, y / scale. The claims are about all such points, since a thin wall
// can pass between whole millimetres.
pub spec data FinePoint { x: Int, y: Int, scale: Int }

// Whether the point is in the rectangle or on its edge.
spec fn is_on(rect: Rect, point: FinePoint) -> Bool {
  point.scale > 0
    and rect.left * point.scale <= point.x <= (rect.left + rect.width) * point.scale
    and rect.bottom * point.scale <= point.y <= (rect.bottom + rect.depth) * point.scale
}

spec fn measured_from(origin: Point, point: FinePoint) -> FinePoint {
  scale = point.scale
  FinePoint { x: point.x - origin.x * scale, y: point.y - origin.y * scale, scale }
}

spec fn squared(n: Int) -> Int { n * n }

spec fn is_in_building(base: Rect, point: FinePoint) -> Bool {
  base.left * point.scale < point.x < (base.left + base.width) * point.scale
    and base.bottom * point.scale < point.y < (base.bottom + base.depth) * point.scale
}

spec fn is_in_disc(centre: Point, diameter: Int, point: FinePoint) -> Bool {
  offset = measured_from(centre, point)
  4 * (squared(offset.x) + squared(offset.y)) < squared(diameter * point.scale)
}

// Whether the point is between the ends of the line from 0, 0 to dx, dy, and within half of
// `thickness` of it. `along` and `across` are distances, multiplied by the line's length.
spec fn is_in_band(dx: Int, dy: Int, thickness: Int, point: FinePoint) -> Bool {
  (along, across) = (dx * point.x + dy * point.y, dx * point.y - dy * point.x)
  length_squared = squared(dx) + squared(dy)
  0 < along < length_squared * point.scale
    and squared(2 * across) < squared(thickness * point.scale) * length_squared
}

spec fn is_in_wall(wall: Wall, point: FinePoint) -> Bool {
  (dx, dy) = (wall.end.x - wall.start.x, wall.end.y - wall.start.y)
  is_in_band(dx, dy, wall.thickness, measured_from(wall.start, point))
}

spec fn meets_building(rect: Rect, base: Rect) -> Bool {
  any point: FinePoint { is_on(rect, point) and is_in_building(base, point) }
}

spec fn meets_disc(rect: Rect, centre: Point, diameter: Int) -> Bool {
  any point: FinePoint { is_on(rect, point) and is_in_disc(centre, diameter, point) }
}

spec fn meets_wall(rect: Rect, wall: Wall) -> Bool {
  any point: FinePoint { is_on(rect, point) and is_in_wall(wall, point) }
}

// Whether any point of the rectangle is inside the obstacle, or under a treetop with no headroom.
pub spec fn overlaps(rect: Rect, obstacle: Obstacle) -> Bool {
  match obstacle.shape {
    :building(base) => meets_building(rect, base)
    :wall(wall) => meets_wall(rect, wall)
    :tree(tree) => meets_disc(rect, tree.centre, tree.trunk)
      or (tree.underside(obstacle.height) < plan.headroom
        and meets_disc(rect, tree.centre, 2 * tree.radius))
  }
}

fn clears_building(rect: Rect, base: Rect) -> Bool {
  claim result == not meets_building(rect, base)

  // If they overlap, they share this point, half a millimetre in from a corner of the overlap.
  spec shared_point = FinePoint {
    x: 2 * max(rect.left, base.left) + 1,
    y: 2 * max(rect.bottom, base.bottom) + 1,
    scale: 2,
  }

  is_apart = rect.right() <= base.left
    or base.right() <= rect.left
    or rect.top() <= base.bottom
    or base.top() <= rect.bottom
  prove is_apart or (is_on(rect, shared_point) and is_in_building(base, shared_point))
  is_apart
}

fn clears_disc(rect: Rect, centre: Point, diameter: Int) -> Bool {
  require 0 <= diameter <= 2 * measure.max_length
  claim result == not meets_disc(rect, centre, diameter)

  gap_x = max(max(rect.left - centre.x, centre.x - rect.right()), 0)
  gap_y = max(max(rect.bottom - centre.y, centre.y - rect.top()), 0)
  proof nearest_point_decides(rect, centre, diameter, gap_x, gap_y)
  4 * (gap_x * gap_x + gap_y * gap_y) >= diameter * diameter
}

// The least and the most that `a * (x - origin.x) + b * (y - origin.y)` comes to on a rectangle.
fn project(rect: Rect, origin: Point, a: Int, b: Int) -> (Int, Int) {
  claim every point: FinePoint {
    if is_on(rect, point) {
      offset = measured_from(origin, point)
      result.0 * point.scale <= a * offset.x + b * offset.y <= result.1 * point.scale
    }
  } by {
    offset = measured_from(origin, point)
    times_is_between(a, rect.left - origin.x, rect.right() - origin.x, offset.x, point.scale)
    times_is_between(b, rect.bottom - origin.y, rect.top() - origin.y, offset.y, point.scale)
  }

  (left, right) = (a * (rect.left - origin.x), a * (rect.right() - origin.x))
  (bottom, top) = (b * (rect.bottom - origin.y), b * (rect.top() - origin.y))
  (min(left, right) + min(bottom, top), max(left, right) + max(bottom, top))
}

// Whether the rectangle is beyond one of the wall's ends.
fn clears_ends(rect: Rect, wall: Wall) -> Bool {
  claim if result { not meets_wall(rect, wall) }

  (dx, dy) = wall.offset()
  (least, most) = project(rect, wall.start, dx, dy)
  most <= 0 or least >= dx * dx + dy * dy
}

// Whether the rectangle is beyond one of the wall's faces.
fn clears_faces(rect: Rect, wall: Wall) -> Bool {
  claim if result { not meets_wall(rect, wall) }

  (dx, dy) = wall.offset()
  (least, most) = project(rect, wall.start, -dy, dx)
  nearest = i128(2 * max(max(least, -most), 0))
  prove every point: FinePoint {
    if is_on(rect, point) and is_in_wall(wall, point) {
      squared(nearest) < squared(wall.thickness) * (squared(dx) + squared(dy))
    }
  } by {
    within_faces(dx, dy, wall.thickness, measured_from(wall.start, point), least, most)
  }

  nearest * nearest >= i128(wall.thickness * wall.thickness) * (dx * dx + dy * dy)
}

// Whether the range from `low` to `high` on one axis is beyond the corners of a wall. The wall
// starts at 0, and runs `run` along that axis and `slant` along the other. Its corners stick out
// past its middle line by `thickness / 2 * slant / length`.
fn clears_corners(low: Int, high: Int, run: Int, slant: Int, thickness: Length) -> Bool {
  claim every point: FinePoint {
    if result and point.scale > 0 and low * point.scale <= point.x <= high * point.scale {
      not is_in_band(run, slant, thickness, point)
    }
  } by {
    within_corners(run, slant, thickness, point, low, high)
  }

  gap = max(low - max(run, 0), min(run, 0) - high)
  overhang = i128(thickness * slant)
  gap >= 0 and i128(4 * gap * gap) * (run * run + slant * slant) >= overhang * overhang
}

// Two rectangles are apart just if there's a gap between them along one of their sides.
fn clears_wall(rect: Rect, wall: Wall) -> Bool {
  claim result == not meets_wall(rect, wall)

  (dx, dy) = wall.offset()
  (x, y) = (wall.start.x, wall.start.y)
  proof no_gap_means_overlap(rect, wall)

  // The last test swaps x and y, which leaves the same points in the wall.
  prove every point: FinePoint {
    if is_in_wall(wall, point) {
      is_in_band(dy, dx, wall.thickness, swapped(measured_from(wall.start, point)))
    }
  }

  clears_ends(rect, wall)
    or clears_faces(rect, wall)
    or clears_corners(rect.left - x, rect.right() - x, dx, dy, wall.thickness)
    or clears_corners(rect.bottom - y, rect.top() - y, dy, dx, wall.thickness)
}

pub fn is_clear(rect: Rect, obstacle: Obstacle) -> Bool {
  claim result == not overlaps(rect, obstacle)

  match obstacle.shape {
    :building(base) => clears_building(rect, base)
    :wall(wall) => clears_wall(rect, wall)
    :tree(tree) => clears_disc(rect, tree.centre, tree.trunk)
      and (tree.underside(obstacle.height) >= plan.headroom
        or clears_disc(rect, tree.centre, 2 * tree.radius))
  }
}
