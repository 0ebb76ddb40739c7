// Lemmas on how far a disc or a wall reaches.
part of clearance

spec fn swapped(point: FinePoint) -> FinePoint {
  FinePoint { x: point.y, y: point.x, scale: point.scale }
}

proof fn square_grows(small: Int, n: Int) {
  claim if 0 <= small <= n.abs() { squared(small) <= squared(n) }
}

proof fn times_keeps_order(one: Int, other: Int, factor: Int) {
  require factor > 0
  claim (one < other) == (one * factor < other * factor)
}

proof fn times_is_between(factor: Int, low: Int, high: Int, n: Int, scale: Int) {
  require scale > 0, low * scale <= n <= high * scale
  claim min(factor * low, factor * high) * scale <= factor * n
  claim factor * n <= max(factor * low, factor * high) * scale
}

// A rectangle meets a disc just if its point that's nearest the centre is in it.
proof fn nearest_point_decides(rect: Rect, centre: Point, diameter: Int, gap_x: Int, gap_y: Int) {
  require gap_x == max(max(rect.left - centre.x, centre.x - rect.right()), 0)
  require gap_y == max(max(rect.bottom - centre.y, centre.y - rect.top()), 0)
  claim meets_disc(rect, centre, diameter)
    == (4 * (squared(gap_x) + squared(gap_y)) < squared(diameter))

  nearest = FinePoint {
    x: max(rect.left, min(centre.x, rect.right())),
    y: max(rect.bottom, min(centre.y, rect.top())),
    scale: 1,
  }

  prove is_on(rect, nearest)
  prove squared(nearest.x - centre.x) == squared(gap_x)
  prove squared(nearest.y - centre.y) == squared(gap_y)
  prove is_in_disc(centre, diameter, nearest)
    == (4 * (squared(gap_x) + squared(gap_y)) < squared(diameter))
  prove every point: FinePoint {
    if is_on(rect, point) and is_in_disc(centre, diameter, point) {
      4 * (squared(gap_x) + squared(gap_y)) < squared(diameter)
    }
  } by {
    square_grows(gap_x * point.scale, measured_from(centre, point).x)
    square_grows(gap_y * point.scale, measured_from(centre, point).y)
    prove 4 * (squared(gap_x) + squared(gap_y)) * squared(point.scale)
      < squared(diameter) * squared(point.scale)
  }
}

// No point of a wall is as far from its middle line as its faces are.
proof fn within_faces(dx: Int, dy: Int, thickness: Int, point: FinePoint, least: Int, most: Int) {
  require point.scale > 0, is_in_band(dx, dy, thickness, point)
  require least * point.scale <= dx * point.y - dy * point.x <= most * point.scale
  claim squared(2 * max(max(least, -most), 0)) < squared(thickness) * (squared(dx) + squared(dy))

  nearest = 2 * max(max(least, -most), 0)
  square_grows(nearest * point.scale, 2 * (dx * point.y - dy * point.x))
  prove squared(nearest) * squared(point.scale)
    < squared(thickness) * (squared(dx) + squared(dy)) * squared(point.scale)
}

// No point of a wall is as far past its middle line's ends as its corners are.
proof fn within_corners(dx: Int, dy: Int, thickness: Int, point: FinePoint, low: Int, high: Int) {
  require point.scale > 0, low * point.scale <= point.x <= high * point.scale

  spec gap = max(low - max(dx, 0), min(dx, 0) - high)
  claim if is_in_band(dx, dy, thickness, point) and gap >= 0 {
    4 * squared(gap) * (squared(dx) + squared(dy)) < squared(thickness * dy)
  }

  if is_in_band(dx, dy, thickness, point) and gap >= 0 {
    FinePoint { x, y, scale } = point
    (along, across) = (dx * x + dy * y, dx * y - dy * x)
    length_squared = squared(dx) + squared(dy)
    whole = length_squared * scale
    prove x * length_squared == along * dx - across * dy
    prove low * whole <= x * length_squared <= high * whole
    prove min(dx, 0) * whole <= along * dx <= max(dx, 0) * whole
    prove gap * whole <= (across * dy).abs()
    prove dy != 0
    overhang_in_squares(gap, across, dy, thickness, length_squared, scale)
  }
}

proof fn overhang_in_squares(
  gap: Int,
  across: Int,
  dy: Int,
  thickness: Int,
  length_squared: Int,
  scale: Int,
) {
  require gap >= 0, dy != 0, length_squared > 0, scale > 0
  require gap * (length_squared * scale) <= (across * dy).abs()
  require squared(2 * across) < squared(thickness * scale) * length_squared
  claim 4 * squared(gap) * length_squared < squared(thickness * dy)

  factor = length_squared * squared(scale)
  square_grows(gap * (length_squared * scale), across * dy)
  times_keeps_order(squared(2 * across), squared(thickness * scale) * length_squared, squared(dy))
  prove 4 * squared(gap) * length_squared * factor == 4 * squared(gap * (length_squared * scale))
  prove squared(2 * across) * squared(dy) == 4 * squared(across * dy)
  prove squared(thickness * scale) * length_squared * squared(dy)
    == squared(thickness * dy) * factor
  times_keeps_order(4 * squared(gap) * length_squared, squared(thickness * dy), factor)
}
