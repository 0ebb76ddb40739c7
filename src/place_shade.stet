// Which minutes count, and what the claims mean by a place's shade in them.
import time { Date }
import ./clock { Hours }
import ./coverage
import ./grid { Grid }
import ./measure { Rect }
import ./plan { Obstacle, Plan }
import ./providers { Provider }
import ./sun { Sample }
import ./sun_map

part proofs/place_shade

// Every minute of daylight on these dates.
pub spec fn daylight_on(playground: Plan, dates: [Date]) -> [Sample] {
  dates.flat_map(date => playground.daylight(date))
}

pub spec fn during(hours: Hours, samples: [Sample]) -> [Sample] {
  samples.filter(sample => hours.start <= sample.minute < hours.end)
}

// Its counted cells' shaded minutes, added up.
pub spec fn shade_of(place: Rect, playground: Plan, cells: Grid, samples: [Sample]) -> Int {
  opaque

  coverage.counted_cells(cells, place)
    .sum(cell => sun_map.shaded_minutes(playground, cells, samples, cell))
}

pub spec fn has_no_sun(place: Rect, playground: Plan, cells: Grid, samples: [Sample]) -> Bool {
  opaque

  every cell in coverage.counted_cells(cells, place) {
    every sample in samples { sun_map.is_shaded(playground, cells, sample, cell) }
  }
}

pub fn wanted(hours: Hours, samples: [Sample]) -> List<Sample> {
  claim identical(result, during(hours, samples))

  samples.filter(sample => hours.has(sample.minute))
}
