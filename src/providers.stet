// Names the obstacles that shade a spot.
import ./clock { Minute }
import ./grid { Grid, Run }
import ./measure { Rect }
import ./plan { Plan }
import ./shadow { Light }
import ./sun { Sample }

// `shade` is what the obstacle would give by itself, as an area times minutes. So where shadows
// overlap, a spot's providers add up to more than its shade. `first` and `last` are the first and
// last minutes in which it shades any of the spot.
pub data Provider { name: Text, shade: Int, first: Minute, last: Minute }

// The area of a run that's inside a rectangle.
fn area_inside(run: Run, cells: Grid, place: Rect) -> Int {
  left = run.first % cells.columns * cells.cell
  right = left + (run.end - run.first) * cells.cell
  bottom = run.first / cells.columns * cells.cell
  width = min(right, place.right()) - max(left, place.left)
  depth = min(bottom + cells.cell, place.top()) - max(bottom, place.bottom)
  if width > 0 and depth > 0 { width * depth } else { 0 }
}

// The area of a rectangle that's in at least one of the runs.
fn covered_area(runs: [Run], cells: Grid, place: Rect) -> Int {
  var area = 0, counted_to: Size = 0
  for run in runs.filter(run => area_inside(run, cells, place) > 0).sorted_by(run => run.first) {
    if run.end <= counted_to { continue }
    area += area_inside(Run { first: max(run.first, counted_to), end: run.end }, cells, place)
    counted_to = run.end
  }

  area
}

// The obstacles that shade some of `place` in some of the samples, with the most shade first.
pub fn of(place: Rect, playground: Plan, cells: Grid, samples: [Sample]) -> List<Provider> {
  var providers = List<Provider>()
  for obstacle in playground.obstacles {
    var minutes = List<Minute>(), shade = 0
    for sample in samples {
      runs = shadow.shaded_runs(obstacle, Light.from(sample.sun, playground.north), cells)
      area = covered_area(runs, cells, place)
      shade += area
      if area > 0 { minutes.push(sample.minute) }
    }

    (some(first), some(last)) = (minutes.min(), minutes.max()) else continue
    providers.push(Provider { name: obstacle.name, shade, first, last })
  }

  providers.sorted_by(provider => -provider.shade)
}
