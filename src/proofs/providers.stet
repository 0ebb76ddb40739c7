// Lemmas on counting a place's cells a run at a time.
part of providers

spec fn count_in_run(run: Run, cells: Grid, place: Rect) -> Int {
  counted_cells(cells, place).count(cell => run.first <= cell < run.end)
}

spec fn count_in_runs(runs: [Run], cells: Grid, place: Rect) -> Int {
  counted_cells(cells, place).count(cell => is_covered(cell, runs))
}

proof fn run_meets_range(run: Run, start: Int, width: Int) {
  claim range_list(start, start + width).count(cell => run.first <= cell < run.end)
    == max(min(run.end, start + width) - max(run.first, start), 0)

  if width > 0 { run_meets_range(run, start, width - 1) }
}

// How many cells a run shares with a block.
spec fn overlap(run: Run, cells: Grid, left: Int, bottom: Int, width: Int, depth: Int) -> Int {
  (column, row) = (run.first % cells.columns, run.first / cells.columns)
  length = min(column + run.end - run.first, left + width) - max(column, left)
  if bottom <= row < bottom + depth { max(length, 0) } else { 0 }
}

proof fn run_meets_rows(run: Run, cells: Grid, left: Int, bottom: Int, width: Int, depth: Int) {
  require run.is_in_one_row(cells), 0 <= left <= cells.columns - width
  claim coverage.block(bottom * cells.columns + left, width, depth, cells.columns)
      .count(cell => run.first <= cell < run.end)
    == overlap(run, cells, left, bottom, width, depth)

  if depth > 0 {
    run_meets_rows(run, cells, left, bottom, width, depth - 1)
    run_meets_range(run, (bottom + depth - 1) * cells.columns + left, width)
  }
}

proof fn run_meets_block(run: Run, cells: Grid, place: Rect) {
  require cells.holds(place), run.is_in_one_row(cells)

  spec left = place.left / cells.cell
  spec bottom = place.bottom / cells.cell
  spec width = cells.middles_within(place.width)
  spec depth = cells.middles_within(place.depth)
  claim count_in_run(run, cells, place) == overlap(run, cells, left, bottom, width, depth)

  coverage.counted_cells_are_a_block(cells, place)
  run_meets_rows(run, cells, left, bottom, width, depth)
}

proof fn other_runs_add_nothing(runs: [Run], kept: [Run], cells: Grid, place: Rect) {
  require every run in kept { runs.has(run) }
  require every run in runs { count_in_run(run, cells, place) <= 0 or kept.has(run) }
  claim count_in_runs(kept, cells, place) == count_in_runs(runs, cells, place)

  counted = counted_cells(cells, place)

  count_same(counted, cell => is_covered(cell, kept), cell => is_covered(cell, runs))
}

spec fn is_furthest_end(end: Int, runs: [Run]) -> Bool {
  (every run in runs { run.end <= end }) and (end == 0 or any run in runs { run.end == end })
}

// The runs are in order, so all of the next that's before `counted_to` has been counted.
proof fn next_run_adds_its_rest(
  earlier: [Run],
  next: Run,
  counted_to: Int,
  cells: Grid,
  place: Rect,
) {
  require is_furthest_end(counted_to, earlier), every run in earlier { run.first <= next.first }

  spec first = max(next.first, counted_to)
  spec counted = counted_cells(cells, place)
  claim count_in_runs(earlier + [next], cells, place)
    == count_in_runs(earlier, cells, place) + counted.count(cell => first <= cell < next.end)
}

// The runs need only be right in the rows that the place's counted cells are in.
proof fn own_rows_are_enough(
  runs: [Run],
  obstacle: Obstacle,
  north: Bearing,
  cells: Grid,
  sample: Sample,
  place: Rect,
) {
  require cells.holds(place)

  spec bottom = place.bottom / cells.cell
  spec top = bottom + cells.middles_within(place.depth)

  require every cell: Int {
    if bottom <= cell / cells.columns < top {
      is_covered(cell, runs) == sun_map.shades(obstacle, north, cells, sample, cell)
    }
  }

  claim count_in_runs(runs, cells, place) == shaded_by(obstacle, north, cells, sample, place)
  claim every cell in counted_cells(cells, place) {
    is_covered(cell, runs) == sun_map.shades(obstacle, north, cells, sample, cell)
  }

  counted = counted_cells(cells, place)
  prove every cell in counted { bottom <= cell / cells.columns < top }
}

proof fn minute_is_added(
  so_far: Given?,
  now: Given?,
  obstacle: Obstacle,
  north: Bearing,
  cells: Grid,
  samples: [Sample],
  sample: Sample,
  place: Rect,
) {
  spec count = shaded_by(obstacle, north, cells, sample, place)

  require is_given(so_far, obstacle, north, cells, samples, place)
  require if count == 0 {
    now == so_far
  } else {
    now is some(given)
      and if so_far is some(earlier) {
        given.shade == earlier.shade + count
          and given.first == min(earlier.first, sample.minute)
          and given.last == max(earlier.last, sample.minute)
      } else {
        given.shade == count and given.first == sample.minute and given.last == sample.minute
      }
  }

  claim is_given(now, obstacle, north, cells, samples + [sample], place)
}
