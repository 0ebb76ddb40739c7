// How fine the ground's cells have to be to measure a bench.
import ./grid
import ./measure { Extent, Length }

pub const usual: Length = 250
const finer_steps: [Length; 2] = [100, 50]

// A bench's shorter side needs this many cells.
pub const enough_across = 10

// No step is taken that would give the ground more cells than this.
const most_chosen = 1_000_000

pub fn is_too_coarse(cell: Length, bench: Extent) -> Bool {
  claim result == (bench.width < 10 * cell or bench.depth < 10 * cell)

  min(bench.width, bench.depth) < enough_across * cell
}

// Whether the rule allows a step from one size of cell down to the next.
spec fn may_step(from: Length, to: Length, bench: Extent, ground: Extent) -> Bool {
  min(bench.width, bench.depth) < 10 * from
    and grid.middles_within(ground.width, to) * grid.middles_within(ground.depth, to) <= 1_000_000
}

pub fn to_suit(bench: Extent, ground: Extent) -> Length {
  claim result is 250 | 100 | 50
  claim (result <= 100) == may_step(250, 100, bench, ground)
  claim (result == 50) == may_step(100, 50, bench, ground)

  // A bench that's half a metre each way, on up to 50 by 50 metres, always gets enough cells.
  claim if min(bench.width, bench.depth) >= 500 and max(ground.width, ground.depth) <= 50_000 {
    not is_too_coarse(result, bench)
  }

  var cell = usual
  for finer in finer_steps {
    count = grid.middles_within(ground.width, finer) * grid.middles_within(ground.depth, finer)
    if not is_too_coarse(cell, bench) or count > most_chosen { break }
    cell = finer
  }

  cell
}

test "just 10 cells across is enough, and 0.05 m is the last step" {
  (side, cell) = each((2500, 250), (2499, 100), (1000, 100), (999, 50), (1, 50))
  bench = Extent { width: 3000, depth: side }
  expect to_suit(each(bench, bench.turned()), Extent { width: 36_000, depth: 26_000 }) == cell
}

// Up to half a cell more ground adds no cell.
test "a step may give the ground just 1,000,000 cells, and no more" {
  (width, depth, cell) = each(
    (50_025, 50_025, 50),
    (50_026, 50_000, 100),
    (100_050, 100_050, 100),
    (100_000, 100_051, 250),
    (10_000_000, 10_000_000, 250),
  )

  expect to_suit(Extent { width: 1800, depth: 600 }, Extent { width, depth }) == cell
}
