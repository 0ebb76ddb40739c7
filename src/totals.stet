// Adds up the daylight, and each cell's shade, over the judged dates.
import time { Date }
import ./bench
import ./clock { Hours }
import ./coverage
import ./grid { Grid }
import ./measure { Rect }
import ./place_shade { daylight_on, during, next_date_follows, shade_of, wanted }
import ./plan { Plan }
import ./sun { Sample }
import ./sun_map { SunMap }

// How many minutes the sun is up in those hours, on all the dates.
pub fn total_daylight(hours: Hours, playground: Plan, dates: [Date]) -> Size {
  claim result == during(hours, daylight_on(playground, dates)).size

  var minutes: Size = 0
  for date in dates { minutes += wanted(hours, playground.daylight(date)).size }

  minutes
}

pub spec fn are_totals(totals: [u32], playground: Plan, cells: Grid, samples: [Sample]) -> Bool {
  totals.size == cells.size() and every cell in 0..cells.size() {
    totals[cell] == sun_map.shaded_minutes(playground, cells, samples, cell)
  }
}

fn add_shade(edit totals: [u32], map: SunMap) {
  require totals.size == map.shaded.size
  claim every cell in 0..totals.size { totals[cell] == (old totals)[cell] + map.shaded[cell] }

  for cell, minutes in map.shaded { totals[cell] += minutes }
}

// Each cell's shaded minutes on all the dates, in those hours and in the whole day. Only one date's
// samples and map are held at a time.
pub fn total_shade(
  hours: Hours,
  playground: Plan,
  cells: Grid,
  dates: [Date],
  day: SunMap,
) -> (List<u32>, List<u32>) {
  proved require day.is_of(playground, cells, playground.daylight(playground.date))
  claim are_totals(result.0, playground, cells, during(hours, daylight_on(playground, dates)))
  claim are_totals(result.1, playground, cells, daylight_on(playground, dates))

  var in_hours = List.filled(cells.size(), u32(0)), all_day = List.filled(cells.size(), u32(0))
  for at, date in dates {
    invariant are_totals(
      in_hours,
      playground,
      cells,
      during(hours, daylight_on(playground, dates[..at])),
    )
    invariant are_totals(all_day, playground, cells, daylight_on(playground, dates[..at]))

    samples = playground.daylight(date)
    proof next_date_follows(hours, playground, dates, at)
    add_shade(edit in_hours, SunMap.of(playground, cells, wanted(hours, samples)))
    if date == playground.date {
      add_shade(edit all_day, day)
    } else {
      add_shade(edit all_day, SunMap.of(playground, cells, samples))
    }
  }

  (in_hours, all_day)
}

pub proof fn totals_give_shade(totals: [u32], playground: Plan, cells: Grid, samples: [Sample]) {
  require are_totals(totals, playground, cells, samples)
  claim every place: Rect {
    if cells.holds(place) {
      bench.shade_at(totals, cells, place) == shade_of(place, playground, cells, samples)
    }
  } by {
    coverage.shade_is_of_counted_cells(totals, cells, place)
  }
}
