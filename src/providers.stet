// Names the obstacles that shade a spot.
import ./clock { Minute }
import ./grid { Grid, Run }
import ./measure { Rect }
import ./plan { Plan }
import ./shadow { Light }
import ./sun { Sample }

// `shade` is what the obstacle would give by itself, as a total of cells' shaded minutes. So where
// shadows overlap, a spot's providers add up to more than its shade. `first` and `last` are the
// first and last minutes in which it shades any of the spot.
pub data Provider { name: Text, shade: Int, first: Minute, last: Minute }

// How many of a run's cells have their middles under `place`, which starts on a corner of a cell.
fn cells_under(run: Run, cells: Grid, place: Rect) -> Int {
  (left, bottom) = (place.left / cells.cell, place.bottom / cells.cell)
  (column, row) = (run.first % cells.columns, run.first / cells.columns)
  if not (bottom <= row < bottom + cells.middles_within(place.depth)) { return 0 }
  end = min(column + run.end - run.first, left + cells.middles_within(place.width))
  max(end - max(column, left), 0)
}

// The same for runs that may overlap, with each cell counted once.
fn cells_shaded(runs: [Run], cells: Grid, place: Rect) -> Int {
  var count = 0, counted_to: Size = 0
  for run in runs.filter(run => cells_under(run, cells, place) > 0).sorted_by(run => run.first) {
    if run.end <= counted_to { continue }
    count += cells_under(Run { first: max(run.first, counted_to), end: run.end }, cells, place)
    counted_to = run.end
  }

  count
}

// The obstacles that shade some of `place` in some of the samples, with the most shade first.
pub fn of(place: Rect, playground: Plan, cells: Grid, samples: [Sample]) -> List<Provider> {
  var providers = List<Provider>()
  for obstacle in playground.obstacles {
    var minutes = List<Minute>(), shade = 0
    for sample in samples {
      runs = shadow.shaded_runs(obstacle, Light.from(sample.sun, playground.north), cells)
      count = cells_shaded(runs, cells, place)
      shade += count
      if count > 0 { minutes.push(sample.minute) }
    }

    (some(first), some(last)) = (minutes.min(), minutes.max()) else continue
    providers.push(Provider { name: obstacle.name, shade, first, last })
  }

  providers.sorted_by(provider => -provider.shade)
}
