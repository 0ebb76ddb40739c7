// Exact fractions, for proofs that have to name a point between some limits.

pub spec data Fraction { top: Int, bottom: Int }

pub spec fn over(top: Int, bottom: Int) -> Fraction { Fraction { top, bottom } }

// This is false unless both bottoms are positive.
pub spec fn is_less(one: Fraction, other: Fraction) -> Bool {
  one.bottom > 0 and other.bottom > 0 and one.top * other.bottom < other.top * one.bottom
}

// Any fraction is above the lower of two, or below the higher.
proof fn is_ordered(low: Fraction, other: Fraction, high: Fraction) {
  claim if is_less(low, high) and other.bottom > 0 { is_less(low, other) or is_less(other, high) }
}

// One of `limits` that none of them is above.
spec fn greatest(limits: [Fraction]) -> Fraction {
  require limits.size > 0, every limit in limits { limit.bottom > 0 }
  claim limits.has(result)
  claim every limit in limits { not is_less(result, limit) }

  if limits.size == 1 { return limits[0] }
  best = greatest(limits[1..])
  prove every limit in limits[1..] {
    is_less(limits[0], best) or not is_less(limits[0], limit)
  } by {
    is_ordered(limits[0], best, limit)
  }

  if is_less(limits[0], best) { best } else { limits[0] }
}

spec fn least(limits: [Fraction]) -> Fraction {
  require limits.size > 0, every limit in limits { limit.bottom > 0 }
  claim limits.has(result)
  claim every limit in limits { not is_less(limit, result) }

  if limits.size == 1 { return limits[0] }
  best = least(limits[1..])
  prove every limit in limits[1..] {
    is_less(best, limits[0]) or not is_less(limit, limits[0])
  } by {
    is_ordered(limit, best, limits[0])
  }

  if is_less(best, limits[0]) { best } else { limits[0] }
}

pub spec fn between(lows: [Fraction], highs: [Fraction]) -> Fraction {
  opaque

  require lows.size > 0, highs.size > 0
  require every low in lows {
    every high in highs { is_less(low, high) }
  }

  claim every low in lows { is_less(low, result) }
  claim every high in highs { is_less(result, high) }

  prove every low in lows { is_less(low, highs[0]) }
  prove every high in highs { is_less(lows[0], high) }

  (floor, ceiling) = (greatest(lows), least(highs))
  middle = over(floor.top + ceiling.top, floor.bottom + ceiling.bottom)
  prove is_less(floor, ceiling)
  prove is_less(floor, middle) and is_less(middle, ceiling)
  prove every low in lows { is_less(low, middle) } by { is_ordered(floor, low, middle) }
  prove every high in highs { is_less(middle, high) } by { is_ordered(middle, high, ceiling) }
  middle
}

pub spec fn is_below_root(fraction: Fraction, square: Int) -> Bool {
  fraction.top >= 0
    and fraction.bottom > 0
    and fraction.top * fraction.top < square * fraction.bottom * fraction.bottom
}

spec fn nearer_root(low: Fraction, square: Int) -> Fraction {
  opaque

  require is_below_root(low, square)
  claim is_less(low, result) and is_below_root(result, square)

  parts = 2 * low.top + 2
  prove (low.top * low.top + 1) * (parts * parts)
    <= square * low.bottom * low.bottom * (parts * parts)
  prove 2 * low.top * parts + 1 < parts * parts
  over(low.top * parts + 1, low.bottom * parts)
}

// A fraction between `lows` and a square root.
pub spec fn below_root(lows: [Fraction], square: Int) -> Fraction {
  opaque

  require lows.size > 0, every low in lows { is_below_root(low, square) }
  claim is_below_root(result, square)
  claim every low in lows { is_less(low, result) }

  floor = greatest(lows)
  middle = nearer_root(floor, square)
  prove every low in lows { is_less(low, middle) } by { is_ordered(floor, low, middle) }
  middle
}
