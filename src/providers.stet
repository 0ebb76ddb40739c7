// Names the obstacles that shade a spot.
import ./clock { Minute }
import ./coverage { counted_cells }
import ./grid { Grid, Run, is_covered }
import ./measure { Length, Rect }
import ./plan { Bearing, Name, Obstacle, Plan }
import ./shadow { Light }
import ./sun { Sample }
import ./sun_map

part proofs/providers

// `shade` is what the obstacle would give by itself, as a total of cells' shaded minutes. So where
// shadows overlap, a spot's providers add up to more than its shade. `first` and `last` are the
// first and last minutes in which it shades any of the spot.
pub data Provider { name: Name, height: Length, shade: Int, first: Minute, last: Minute }

// How many of the place's counted cells the obstacle shades in one minute.
pub spec fn shaded_by(
  obstacle: Obstacle,
  north: Bearing,
  cells: Grid,
  sample: Sample,
  place: Rect,
) -> Int {
  counted_cells(cells, place).count(cell => sun_map.shades(obstacle, north, cells, sample, cell))
}

// The same for all of the plan's obstacles together.
pub spec fn shaded_by_any(playground: Plan, cells: Grid, sample: Sample, place: Rect) -> Int {
  counted_cells(cells, place).count(cell => sun_map.is_shaded(playground, cells, sample, cell))
}

// Whether this has the obstacle's name, height and shade, and its first and last minutes of shade.
pub spec fn Provider.describes(
  self,
  obstacle: Obstacle,
  north: Bearing,
  cells: Grid,
  samples: [Sample],
  place: Rect,
) -> Bool {
  shading = samples.filter(sample => shaded_by(obstacle, north, cells, sample, place) > 0)
  minutes = shading.map(sample => sample.minute)
  @name == obstacle.name
    and @height == obstacle.height
    and @shade == samples.sum(sample => shaded_by(obstacle, north, cells, sample, place))
    and minutes.has(@first)
    and minutes.has(@last)
    and every minute in minutes { @first <= minute <= @last }
}

// Whether whatever is named gives the place some shade, and whatever gives it any is named.
pub spec fn are_right(
  named: [Provider],
  place: Rect,
  playground: Plan,
  cells: Grid,
  samples: [Sample],
) -> Bool {
  opaque

  north = playground.north
  are_real = every provider in named {
    provider.shade > 0 and any obstacle in playground.obstacles {
      provider.describes(obstacle, north, cells, samples, place)
    }
  }

  are_real and every obstacle in playground.obstacles {
    if any sample in samples { shaded_by(obstacle, north, cells, sample, place) > 0 } {
      any provider in named { provider.describes(obstacle, north, cells, samples, place) }
    }
  }
}

// How many of a run's cells have their middles under `place`, which starts on a corner of a cell.
fn cells_under(run: Run, cells: Grid, place: Rect) -> Int {
  proved require cells.holds(place), run.is_in_one_row(cells)
  claim result == count_in_run(run, cells, place)

  proof run_meets_block(run, cells, place)
  (left, bottom) = (place.left / cells.cell, place.bottom / cells.cell)
  (column, row) = (run.first % cells.columns, run.first / cells.columns)
  if not (bottom <= row < bottom + cells.middles_within(place.depth)) { return 0 }
  end = min(column + run.end - run.first, left + cells.middles_within(place.width))
  max(end - max(column, left), 0)
}

// The same for runs that may overlap, with each cell counted once.
fn cells_shaded(runs: [Run], cells: Grid, place: Rect) -> Int {
  proved require cells.holds(place), every run in runs { run.is_in_one_row(cells) }
  claim result == count_in_runs(runs, cells, place)

  crossing = runs.filter(run => cells_under(run, cells, place) > 0).sorted_by(run => run.first)
  proof other_runs_add_nothing(runs, crossing, cells, place)
  var count = 0, counted_to: Size = 0
  for at, run in crossing {
    invariant count == count_in_runs(crossing[..at], cells, place)

    // So whatever this run has before `counted_to` is inside an earlier one.
    invariant is_furthest_end(counted_to, crossing[..at])

    proof next_run_adds_its_rest(crossing[..at], run, counted_to, cells, place)
    if run.end <= counted_to { continue }
    count += cells_under(Run { first: max(run.first, counted_to), end: run.end }, cells, place)
    counted_to = run.end
  }

  count
}

// What one obstacle has given a place so far, as in a Provider.
data Given { shade: Int, first: Minute, last: Minute }

// It's none just if the obstacle shades the place in none of the samples.
spec fn is_given(
  so_far: Given?,
  obstacle: Obstacle,
  north: Bearing,
  cells: Grid,
  samples: [Sample],
  place: Rect,
) -> Bool {
  opaque

  shading = samples.filter(sample => shaded_by(obstacle, north, cells, sample, place) > 0)
  minutes = shading.map(sample => sample.minute)
  shade = samples.sum(sample => shaded_by(obstacle, north, cells, sample, place))
  given = so_far else return minutes.is_empty() and shade == 0
  given.shade == shade
    and shade > 0
    and minutes.has(given.first)
    and minutes.has(given.last)
    and every minute in minutes { given.first <= minute <= given.last }
}

fn with_minute(so_far: Given?, minute: Minute, shade: Int) -> Given? {
  if shade == 0 { return so_far }
  given = so_far else return Given { shade, first: minute, last: minute }
  Given {
    shade: given.shade + shade,
    first: min(given.first, minute),
    last: max(given.last, minute),
  }
}

// What each of the plan's obstacles has given a place. It's fed a day at a time, since a season's
// samples would take too much memory.
pub type Tally {
  pub readonly place: Rect,
  given: List<Given?>,
  pub readonly counted: ProofOnly<List<Sample>> = proof_only([]),
}

pub spec fn Tally.is_of(self, playground: Plan, cells: Grid) -> Bool {
  cells.holds(@place) and @given.size == playground.obstacles.size and every at in 0..@given.size {
    is_given(@given[at], playground.obstacles[at], playground.north, cells, @counted, @place)
  }
}

pub fn Tally.new(place: Rect, playground: Plan) -> Tally {
  claim result.place == place and result.counted.is_empty()
  claim every cells: Grid {
    if cells.holds(place) { result.is_of(playground, cells) }
  }

  Tally { place, given: List.filled(playground.obstacles.size, none) }
}

// Returns how many of the place's counted cells any obstacle shades.
fn Tally.add_minute(edit self, playground: Plan, cells: Grid, sample: Sample) -> Int {
  proved require @is_of(playground, cells)
  claim @is_of(playground, cells) and @place == old @place
  claim identical(@counted, old @counted + [sample])
  claim result == shaded_by_any(playground, cells, sample, @place)

  spec north = playground.north
  light = Light.from(sample, playground.north)

  // A shadow may cross the whole ground, so only the place's own rows are looked at.
  bottom = @place.bottom / cells.cell
  top = bottom + cells.middles_within(@place.depth)
  var shading = List<Run>()
  for at, obstacle in playground.obstacles {
    invariant every cell in counted_cells(cells, @place) {
      is_covered(cell, shading) == any giver in playground.obstacles[..at] {
        sun_map.shades(giver, north, cells, sample, cell)
      }
    }

    runs = shadow.shaded_runs(obstacle, light, cells, bottom, top)
    count = cells_shaded(runs, cells, @place)
    proof own_rows_are_enough(runs, obstacle, north, cells, sample, @place)
    given = with_minute(@given[at], sample.minute, count)
    proof minute_is_added(@given[at], given, obstacle, north, cells, @counted, sample, @place)
    @given[at] = given
    if count > 0 { shading.append(runs) }
  }

  @counted = proof_only(@counted + [sample])
  cells_shaded(shading, cells, @place)
}

// Counts more minutes, and returns the place's shade in them, where overlapping shadows count once.
pub fn Tally.add(edit self, playground: Plan, cells: Grid, samples: [Sample]) -> Int {
  proved require @is_of(playground, cells)
  claim @is_of(playground, cells) and @place == old @place
  claim identical(@counted, old @counted + samples)
  claim result == samples.sum(sample => shaded_by_any(playground, cells, sample, @place))

  var shade = 0
  for sample in samples { shade += @add_minute(playground, cells, sample) }

  shade
}

// The obstacles that have shaded some of the place, with the most shade first.
pub fn Tally.named(self, playground: Plan) -> List<Provider> {
  claim every cells: Grid {
    if @is_of(playground, cells) { are_right(result, @place, playground, cells, @counted) }
  }

  var providers = List<Provider>()
  for at, obstacle in playground.obstacles {
    Given { shade, first, last } = @given[at] else continue
    providers.push(Provider { name: obstacle.name, height: obstacle.height, shade, first, last })
  }

  providers.sorted_by(provider => -provider.shade)
}
