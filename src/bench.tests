import random
import ./model

fn open_ground(width: measure.Length, depth: measure.Length) -> Plan {
  var rng = random.new(0)
  Plan { ..model.random_plan(edit rng), ground: Extent { width, depth }, obstacles: [] }
}

fn corners(spots: [Spot]) -> List<(Int, Int)> {
  spots.map(spot => (Int(spot.place.left), Int(spot.place.bottom)))
}

test "spots come best first, a tie goes to the shadier day, and they keep their distance" {
  cells = Grid { cell: 10, columns: 6, rows: 1 }
  shade = Shade { cells, in_hours: [5, 9, 9, 1, 7, 7], all_day: [5, 10, 11, 1, 7, 7] }
  size = Extent { width: 10, depth: 10 }
  touching = suggest(open_ground(60, 10), shade, size, Shortlist { count: 4, gap: 0 })
  expect corners(touching) == [(20, 0), (10, 0), (40, 0), (50, 0)]
  spread = suggest(open_ground(60, 10), shade, size, Shortlist { count: 4, gap: 10 })
  expect corners(spread) == [(20, 0), (40, 0), (0, 0)]
}

test "a bench is turned if it only fits that way, and isn't suggested if it doesn't fit" {
  shade = Shade { cells: Grid { cell: 10, columns: 1, rows: 2 }, in_hours: [1, 1], all_day: [1, 1] }
  shortlist = Shortlist { count: 3, gap: 0 }
  expect suggest(open_ground(8, 19), shade, Extent { width: 19, depth: 8 }, shortlist)
    == [Spot { place: Rect { left: 0, bottom: 0, width: 8, depth: 19 }, shade: 2, all_day: 2 }]
  expect suggest(open_ground(8, 19), shade, Extent { width: 20, depth: 8 }, shortlist).is_empty()
}

// Asks of every cell whether the bench is over its middle.
fn plain_shade(minutes: [u32], cells: Grid, place: Rect) -> Int {
  var total = 0
  for at, shaded in minutes {
    (x, y) = (at % cells.columns * 500 + 250, at / cells.columns * 500 + 250)
    if place.left < x < place.right() and place.bottom < y < place.top() { total += shaded }
  }

  total
}

test "the first spot is the best that a plain search finds" (seed: u32) {
  var rng = random.new(seed)
  playground = model.random_plan(edit rng)
  cells = Grid.over(playground.ground, 500)
  var minutes = List<u32>()
  for _ in 0..cells.size() { minutes.push(u32(rng.below(240))) }
  size = Extent { width: 100 + 100 * rng.below(25), depth: 100 + 100 * rng.below(12) }

  var best: Int? = none
  for (width, depth) in [(size.width, size.depth), (size.depth, size.width)] {
    for left in 0..=playground.ground.width - width by 500 {
      for bottom in 0..=playground.ground.depth - depth by 500 {
        place = Rect { left, bottom, width, depth }
        if is_free(playground, place) {
          best = max(best else 0, plain_shade(minutes, cells, place))
        }
      }
    }
  }

  shade = Shade { cells, in_hours: minutes, all_day: minutes }
  spots = suggest(playground, shade, size, Shortlist { count: 5, gap: 0 })
  expect spots.first()?.shade == best
  expect spots.map(spot => -spot.shade).is_sorted()
  for spot in spots { expect spot.shade == plain_shade(minutes, cells, spot.place) }
}
