// Lemmas on how far a disc or a wall reaches.
part of clearance

spec fn swapped(point: FinePoint) -> FinePoint {
  FinePoint { x: point.y, y: point.x, scale: point.scale }
}

proof fn square_grows(small: Int, n: Int) {
  claim if 0 <= small <= n.abs() { squared(small) <= squared(n) }
}

proof fn times_keeps_order(one: Int, other: Int, factor: Int) {
  require factor > 0
  claim (one < other) == (one * factor < other * factor)
}

proof fn times_is_between(factor: Int, low: Int, high: Int, n: Int, scale: Int) {
  require scale > 0, low * scale <= n <= high * scale
  claim min(factor * low, factor * high) * scale <= factor * n
  claim factor * n <= max(factor * low, factor * high) * scale
}

// A rectangle meets a disc just if its point that's nearest the centre is in it.
proof fn nearest_point_decides(rect: Rect, centre: Point, diameter: Int, gap_x: Int, gap_y: Int) {
  require gap_x == max(max(rect.left - centre.x, centre.x - rect.right()), 0)
  require gap_y == max(max(rect.bottom - centre.y, centre.y - rect.top()), 0)
  claim meets_disc(rect, centre, diameter)
    == (4 * (squared(gap_x) + squared(gap_y)) < squared(diameter))

  nearest = FinePoint {
    x: max(rect.left, min(centre.x, rect.right())),
    y: max(rect.bottom, min(centre.y, rect.top())),
    scale: 1,
  }

  prove is_on(rect, nearest)
  prove squared(nearest.x - centre.x) == squared(gap_x)
  prove squared(nearest.y - centre.y) == squared(gap_y)
  prove is_in_disc(centre, diameter, nearest)
    == (4 * (squared(gap_x) + squared(gap_y)) < squared(diameter))
  prove every point: FinePoint {
    if is_on(rect, point) and is_in_disc(centre, diameter, point) {
      4 * (squared(gap_x) + squared(gap_y)) < squared(diameter)
    }
  } by {
    square_grows(gap_x * point.scale, measured_from(centre, point).x)
    square_grows(gap_y * point.scale, measured_from(centre, point).y)
    prove 4 * (squared(gap_x) + squared(gap_y)) * squared(point.scale)
      < squared(diameter) * squared(point.scale)
  }
}

// No point of a wall is as far from its middle line as its faces are.
proof fn within_faces(dx: Int, dy: Int, thickness: Int, point: FinePoint, least: Int, most: Int) {
  require point.scale > 0, is_in_band(dx, dy, thickness, point)
  require least * point.scale <= dx * point.y - dy * point.x <= most * point.scale
  claim squared(2 * max(max(least, -most), 0)) < squared(thickness) * (squared(dx) + squared(dy))

  nearest = 2 * max(max(least, -most), 0)
  square_grows(nearest * point.scale, 2 * (dx * point.y - dy * point.x))
}

// No point of a wall is as far past its middle line's ends as its corners are.
proof fn within_corners(dx: Int, dy: Int, thickness: Int, point: FinePoint, low: Int, high: Int) {
  require point.scale > 0, low * point.scale <= point.x <= high * point.scale

  spec gap = max(low - max(dx, 0), min(dx, 0) - high)
  claim if is_in_band(dx, dy, thickness, point) and gap >= 0 {
    4 * squared(gap) * (squared(dx) + squared(dy)) < squared(thickness * dy)
  }

  if is_in_band(dx, dy, thickness, point) and gap >= 0 {
    FinePoint { x, y, scale } = point
    (along, across) = (dx * x + dy * y, dx * y - dy * x)
    length_squared = squared(dx) + squared(dy)
    prove x * length_squared == along * dx - across * dy
    overhang_in_squares(gap, across, dy, thickness, length_squared, scale)
  }
}

proof fn overhang_in_squares(
  gap: Int,
  across: Int,
  dy: Int,
  thickness: Int,
  length_squared: Int,
  scale: Int,
) {
  require gap >= 0, dy != 0, length_squared > 0, scale > 0
  require gap * (length_squared * scale) <= (across * dy).abs()
  require squared(2 * across) < squared(thickness * scale) * length_squared
  claim 4 * squared(gap) * length_squared < squared(thickness * dy)

  factor = length_squared * squared(scale)
  square_grows(gap * (length_squared * scale), across * dy)
  times_keeps_order(squared(2 * across), squared(thickness * scale) * length_squared, squared(dy))
  prove 4 * squared(gap) * length_squared * factor == 4 * squared(gap * (length_squared * scale))
  prove squared(thickness * scale) * length_squared * squared(dy)
    == squared(thickness * dy) * factor
}

proof fn mixed_scales(a: Int, x: Range, b: Int, y: Range, factor: Int) {
  require factor > 0
  claim mixed(a, x.times(factor), b, y.times(factor)) == mixed(a, x, b, y).times(factor)

  times_keeps_order(a * x.low, a * x.high, factor)
  times_keeps_order(b * y.low, b * y.high, factor)
}

// A wall's breadth is its thickness times its length, which is a square root. This is the breadth
// above which its corners reach a range on one axis.
spec fn breadth_to_reach(range: Range, run: Int, slant: Int) -> Fraction {
  gap = max(range.low - max(run, 0), min(run, 0) - range.high)
  if gap < 0 { over(0, 1) } else { over(2 * gap * (squared(run) + squared(slant)), slant.abs()) }
}

spec fn corners_reach(range: Range, run: Int, slant: Int, thickness: Int) -> Bool {
  gap = max(range.low - max(run, 0), min(run, 0) - range.high)
  gap < 0 or 4 * gap * gap * (run * run + slant * slant) < squared(thickness * slant)
}

proof fn is_broad_enough(range: Range, run: Int, slant: Int, thickness: Int) {
  require thickness > 0, run * run + slant * slant > 0, corners_reach(range, run, slant, thickness)
  claim fractions.is_below_root(
    breadth_to_reach(range, run, slant),
    thickness * thickness * (run * run + slant * slant),
  )

  gap = max(range.low - max(run, 0), min(run, 0) - range.high)
  length_squared = run * run + slant * slant
  times_keeps_order(4 * gap * gap * length_squared, squared(thickness * slant), length_squared)
}

proof fn corners_leave_no_gap(range: Range, run: Int, slant: Int, breadth: Fraction) {
  require run * run + slant * slant > 0, breadth.top > 0
  require is_less(breadth_to_reach(range, run, slant), breadth)

  spec whole = (run * run + slant * slant) * (2 * breadth.bottom)
  claim range.times(whole).meets(mixed(run, Range { low: 0, high: whole }, slant, Range {
    low: -breadth.top,
    high: breadth.top,
  }))

  prove whole > 0
  gap = max(range.low - max(run, 0), min(run, 0) - range.high)
  prove gap * whole < slant.abs() * breadth.top
  prove (range.low - max(run, 0)) * whole <= gap * whole
}

// What it means that `clears_wall` finds no gap, with the wall's start at 0, 0.
spec fn has_no_gap(x: Range, y: Range, dx: Int, dy: Int, thickness: Int) -> Bool {
  across = mixed(-dy, x, dx, y)
  length_squared = dx * dx + dy * dy
  Range { low: 0, high: length_squared }.meets(mixed(dx, x, dy, y))
    and squared(2 * max(max(across.low, -across.high), 0)) < thickness * thickness * length_squared
    and corners_reach(x, dx, dy, thickness)
    and corners_reach(y, dy, dx, thickness)
}

// The wall is made a little thinner, so that its breadth is a fraction, and then everything is
// enlarged until it's whole numbers.
spec fn point_in_band(x: Range, y: Range, dx: Int, dy: Int, thickness: Int) -> FinePoint {
  opaque

  require x.low < x.high, y.low < y.high, thickness > 0, dx * dx + dy * dy > 0
  require has_no_gap(x, y, dx, dy, thickness)
  claim result.scale > 0 and x.has(result.x, result.scale) and y.has(result.y, result.scale)
  claim is_in_band(dx, dy, thickness, result)

  length_squared = dx * dx + dy * dy
  (along, across) = (mixed(dx, x, dy, y), mixed(-dy, x, dx, y))
  to_faces = over(2 * max(max(across.low, -across.high), 0), 1)
  (to_x, to_y) = (breadth_to_reach(x, dx, -dy), breadth_to_reach(y, dy, dx))
  proof is_broad_enough(x, dx, -dy, thickness)
  proof is_broad_enough(y, dy, dx, thickness)
  breadth = fractions.below_root([to_faces, to_x, to_y], thickness * thickness * length_squared)
  prove is_less(to_faces, breadth) and is_less(to_x, breadth) and is_less(to_y, breadth)
  prove breadth.top > 0

  factor = 2 * breadth.bottom
  pair = Pair {
    x: x.times(factor),
    y: y.times(factor),
    a: dx,
    b: dy,
    along: Range { low: 0, high: length_squared * factor },
    across: Range { low: -breadth.top, high: breadth.top },
  }

  prove pair.along.meets(mixed(dx, pair.x, dy, pair.y)) by {
    mixed_scales(dx, x, dy, y, factor)
    times_keeps_order(0, along.high, factor)
    times_keeps_order(along.low, length_squared, factor)
  }

  prove pair.across.meets(mixed(-dy, pair.x, dx, pair.y)) by {
    mixed_scales(-dy, x, dx, y, factor)
    times_keeps_order(to_faces.top, 2 * across.low, breadth.bottom)
    times_keeps_order(to_faces.top, -2 * across.high, breadth.bottom)
  }

  proof corners_leave_no_gap(x, dx, -dy, breadth)
  proof corners_leave_no_gap(y, dy, dx, breadth)
  proof times_keeps_order(x.low, x.high, factor)
  proof times_keeps_order(y.low, y.high, factor)
  (at_x, at_y, scale) = separation.shared_point(pair)
  proof is_within_breadth(dx * at_y - dy * at_x, scale, breadth, thickness, length_squared)
  FinePoint { x: at_x, y: at_y, scale: scale * factor }
}

proof fn is_within_breadth(
  across: Int,
  scale: Int,
  breadth: Fraction,
  thickness: Int,
  length_squared: Int,
) {
  require scale > 0, across.abs() < breadth.top * scale
  require fractions.is_below_root(breadth, thickness * thickness * length_squared)
  claim squared(2 * across) < squared(thickness * (scale * (2 * breadth.bottom))) * length_squared

  square_grows(across.abs(), breadth.top * scale)
  times_keeps_order(
    squared(breadth.top),
    squared(thickness * breadth.bottom) * length_squared,
    squared(scale),
  )
}

proof fn no_gap_means_overlap(rect: Rect, wall: Wall) {
  spec x = Range { low: rect.left - wall.start.x, high: rect.right() - wall.start.x }
  spec y = Range { low: rect.bottom - wall.start.y, high: rect.top() - wall.start.y }
  spec dx = wall.end.x - wall.start.x
  spec dy = wall.end.y - wall.start.y
  claim if has_no_gap(x, y, dx, dy, wall.thickness) { meets_wall(rect, wall) }

  if has_no_gap(x, y, dx, dy, wall.thickness) {
    offset = point_in_band(x, y, dx, dy, wall.thickness)
    scale = offset.scale
    point = FinePoint {
      x: offset.x + wall.start.x * scale,
      y: offset.y + wall.start.y * scale,
      scale,
    }

    prove measured_from(wall.start, point) == offset
  }
}
