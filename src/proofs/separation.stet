// Two rectangles share a point unless there's a gap between them along one of their sides.
import ./fractions { Fraction, between, is_less, over }

pub spec data Range { low: Int, high: Int }

// Whether n / scale is strictly inside the range.
pub spec fn Range.has(self, n: Int, scale: Int) -> Bool { @low * scale < n < @high * scale }

pub spec fn Range.meets(self, other: Range) -> Bool { @low < other.high and other.low < @high }

pub spec fn Range.times(self, factor: Int) -> Range {
  Range { low: @low * factor, high: @high * factor }
}

// What `a * x + b * y` can come to.
pub spec fn mixed(a: Int, x: Range, b: Int, y: Range) -> Range {
  Range {
    low: min(a * x.low, a * x.high) + min(b * y.low, b * y.high),
    high: max(a * x.low, a * x.high) + max(b * y.low, b * y.high),
  }
}

// One rectangle limits x and y. The other limits `a * x + b * y` and `a * y - b * x`.
pub spec data Pair { x: Range, y: Range, a: Int, b: Int, along: Range, across: Range }

pub spec fn Pair.has_no_gap(self) -> Bool {
  size = @a * @a + @b * @b
  @x.low < @x.high
    and @y.low < @y.high
    and @along.low < @along.high
    and @across.low < @across.high
    and @along.meets(mixed(@a, @x, @b, @y))
    and @across.meets(mixed(-@b, @x, @a, @y))
    and Range { low: size * @x.low, high: size * @x.high }.meets(mixed(@a, @along, -@b, @across))
    and Range { low: size * @y.low, high: size * @y.high }.meets(mixed(@b, @along, @a, @across))
}

// Whether x / scale, y / scale is inside both.
pub spec fn Pair.share(self, x: Int, y: Int, scale: Int) -> Bool {
  scale > 0
    and @x.has(x, scale)
    and @y.has(y, scale)
    and @along.has(@a * x + @b * y, scale)
    and @across.has(@a * y - @b * x, scale)
}

spec fn point_if_level(pair: Pair) -> (Int, Int, Int) {
  opaque

  require pair.a > 0, pair.b == 0, pair.has_no_gap()
  claim pair.share(result.0, result.1, result.2)

  // It's just inside a corner of the overlap.
  Pair { x, y, a, along, across, .. } = pair
  (left, bottom) = (2 * max(a * x.low, along.low) + 1, 2 * max(a * y.low, across.low) + 1)
  (left, bottom, 2 * a)
}

// What `has_no_gap` comes to when a and b are positive.
spec fn Pair.rises_with_no_gap(self) -> Bool {
  Pair { x, y, a, b, along, across } = self
  size = a * a + b * b
  a > 0
    and b > 0
    and x.low < x.high
    and y.low < y.high
    and along.low < along.high
    and across.low < across.high
    and along.low < a * x.high + b * y.high
    and a * x.low + b * y.low < along.high
    and across.low < a * y.high - b * x.low
    and a * y.low - b * x.high < across.high
    and size * x.low < a * along.high - b * across.low
    and a * along.low - b * across.high < size * x.high
    and size * y.low < b * along.high + a * across.high
    and b * along.low + a * across.low < size * y.high
}

// Their difference is a sum of two positive products.
proof fn is_less_by(low: Fraction, high: Fraction, a: Int, b: Int, c: Int, d: Int) {
  require low.bottom > 0, high.bottom > 0, a > 0, b > 0, c > 0, d > 0
  require high.top * low.bottom - low.top * high.bottom == a * b + c * d
  claim is_less(low, high)
}

spec fn shared_x(pair: Pair) -> Fraction {
  opaque

  require pair.rises_with_no_gap()
  claim leaves_room(pair, result.top, result.bottom)

  Pair { x, y, a, b, along, across } = pair
  size = a * a + b * b
  lows = [
    over(x.low, 1),
    over(along.low - b * y.high, a),
    over(a * y.low - across.high, b),
    over(a * along.low - b * across.high, size),
  ]

  highs = [
    over(x.high, 1),
    over(along.high - b * y.low, a),
    over(a * y.high - across.low, b),
    over(a * along.high - b * across.low, size),
  ]

  below = size * y.high - b * along.low - a * across.low
  above = b * along.high + a * across.high - size * y.low
  (length, breadth) = (along.high - along.low, across.high - across.low)
  proof is_less_by(lows[1], highs[3], b, below, a * a, length)
  proof is_less_by(lows[3], highs[1], b, above, a * a, length)
  proof is_less_by(lows[2], highs[3], a, above, b * b, breadth)
  proof is_less_by(lows[3], highs[2], a, below, b * b, breadth)
  proof is_less_by(lows[3], highs[3], size * a, length, size * b, breadth)
  between(lows, highs)
}

// Whether each lower limit on y is below each upper one, where x is at / scale.
spec fn leaves_room(pair: Pair, at: Int, scale: Int) -> Bool {
  Pair { x, y, a, b, along, across } = pair
  scale > 0
    and x.has(at, scale)
    and (along.low - b * y.high) * scale < a * at < (along.high - b * y.low) * scale
    and (a * y.low - across.high) * scale < b * at < (a * y.high - across.low) * scale
    and (a * along.low - b * across.high) * scale < (a * a + b * b) * at
    and (a * a + b * b) * at < (a * along.high - b * across.low) * scale
}

spec fn point_if_rising(pair: Pair, at: Int, scale: Int) -> (Int, Int, Int) {
  opaque

  require pair.a > 0, pair.b > 0, leaves_room(pair, at, scale)
  require pair.y.low < pair.y.high,
    pair.along.low < pair.along.high,
    pair.across.low < pair.across.high
  claim pair.share(result.0, result.1, result.2)

  Pair { y, a, b, along, across, .. } = pair
  lows = [
    over(y.low * scale, 1),
    over(along.low * scale - a * at, b),
    over(across.low * scale + b * at, a),
  ]

  highs = [
    over(y.high * scale, 1),
    over(along.high * scale - a * at, b),
    over(across.high * scale + b * at, a),
  ]

  height = between(lows, highs)
  prove is_less(lows[0], height) and is_less(lows[1], height) and is_less(lows[2], height)
  prove is_less(height, highs[0]) and is_less(height, highs[1]) and is_less(height, highs[2])
  (at * height.bottom, height.top, scale * height.bottom)
}

// The same two rectangles, with the second described from its next side.
spec fn turned(pair: Pair) -> Pair {
  across = Range { low: -pair.along.high, high: -pair.along.low }
  Pair { ..pair, a: -pair.b, b: pair.a, along: pair.across, across }
}

proof fn turning_makes_no_gap(pair: Pair) {
  require pair.has_no_gap()
  claim turned(pair).has_no_gap()
}

spec fn turns_needed(a: Int, b: Int) -> Int {
  if a > 0 and b >= 0 { 0 } else if a >= 0 and b < 0 { 1 } else if a < 0 and b <= 0 { 2 } else { 3 }
}

// Returns its x, y and scale.
pub spec fn shared_point(pair: Pair) -> (Int, Int, Int) {
  opaque

  require pair.a != 0 or pair.b != 0, pair.has_no_gap()
  decreases turns_needed(pair.a, pair.b)
  claim pair.share(result.0, result.1, result.2)

  if pair.a > 0 and pair.b == 0 { return point_if_level(pair) }
  if pair.a > 0 and pair.b > 0 {
    proof rising_has_no_gap(pair)
    x = shared_x(pair)
    return point_if_rising(pair, x.top, x.bottom)
  }

  proof turning_makes_no_gap(pair)
  shared_point(turned(pair))
}

proof fn rising_has_no_gap(pair: Pair) {
  require pair.a > 0, pair.b > 0, pair.has_no_gap()
  claim pair.rises_with_no_gap()
}
