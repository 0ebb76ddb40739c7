// Lemmas on a place's shade.
part of advice

// What's on the ground covers only middles that are on the ground, and the grid has all of those.
proof fn tested_places_are_held(playground: Plan, cells: Grid, size: Extent) {
  require cells.fits(playground.ground)
  claim every place: Rect {
    if bench.is_tested_either_way(playground, cells, size, place) { cells.holds(place) }
  }
}

proof fn tested_places_have_enough_cells(playground: Plan, cells: Grid, size: Extent) {
  claim every place: Rect {
    if bench.is_tested_either_way(playground, cells, size, place)
        and min(size.width, size.depth) >= 10 * cells.cell {
      cells.middles_within(place.width) >= 10 and cells.middles_within(place.depth) >= 10
    }
  }
}

spec fn are_totals(totals: [u32], playground: Plan, cells: Grid, samples: [Sample]) -> Bool {
  totals.size == cells.size() and every cell in 0..cells.size() {
    totals[cell] == sun_map.shaded_minutes(playground, cells, samples, cell)
  }
}

proof fn totals_give_shade(totals: [u32], playground: Plan, cells: Grid, samples: [Sample]) {
  require are_totals(totals, playground, cells, samples)
  claim every place: Rect {
    if cells.holds(place) {
      bench.shade_at(totals, cells, place) == shade_of(place, playground, cells, samples)
    }
  } by {
    coverage.shade_is_of_counted_cells(totals, cells, place)
  }
}

proof fn next_date_follows(hours: Hours, playground: Plan, dates: [Date], at: Int) {
  require 0 <= at < dates.size

  spec done = daylight_on(playground, dates[..at])
  spec next = playground.daylight(dates[at])
  claim identical(daylight_on(playground, dates[..at + 1]), done + next)
  claim identical(
    during(hours, daylight_on(playground, dates[..at + 1])),
    during(hours, done) + during(hours, next),
  )
}

proof fn minutes_give_shade(place: Rect, playground: Plan, cells: Grid, samples: [Sample]) {
  claim shade_of(place, playground, cells, samples)
    == samples.sum(sample => providers.shaded_by_any(playground, cells, sample, place))

  sum_by_rows_or_columns(
    samples,
    coverage.counted_cells(cells, place),
    (sample, cell) => Int(sun_map.is_shaded(playground, cells, sample, cell)),
    sample => providers.shaded_by_any(playground, cells, sample, place),
    cell => sun_map.shaded_minutes(playground, cells, samples, cell),
  )
}

proof fn daylight_adds_up(by_date: [Shares], hours: Hours, playground: Plan, dates: [Date]) {
  require has_dates(by_date, hours, playground, dates)
  claim by_date.sum(day => day.daylight) == during(hours, daylight_on(playground, dates)).size

  if dates.size > 0 {
    last = dates.size - 1
    daylight_adds_up(by_date[..last], hours, playground, dates[..last])
    next_date_follows(hours, playground, dates, last)
  }
}

proof fn shade_adds_up(
  by_date: [Shares],
  spot: Int,
  place: Rect,
  hours: Hours,
  playground: Plan,
  cells: Grid,
  dates: [Date],
) {
  require has_dates(by_date, hours, playground, dates)
  require has_shade(by_date, spot, place, hours, playground, cells)

  spec asked = during(hours, daylight_on(playground, dates))
  claim by_date.sum(day => day.shade[spot]) == shade_of(place, playground, cells, asked)

  minutes_give_shade(place, playground, cells, asked)
  if dates.size > 0 {
    last = dates.size - 1
    shade_adds_up(by_date[..last], spot, place, hours, playground, cells, dates[..last])
    next_date_follows(hours, playground, dates, last)
  }
}

proof fn sum_is_at_most_whole(items: [Int], amount: fn(Int) -> Int, most: Int) {
  require every item in items { 0 <= amount(item) <= most }
  claim 0 <= items.sum(amount) <= items.size * most
  claim (items.sum(amount) == items.size * most) == every item in items { amount(item) == most }

  if items.size > 0 { sum_is_at_most_whole(items[..items.size - 1], amount, most) }
}

proof fn shade_is_at_most_whole(place: Rect, playground: Plan, cells: Grid, samples: [Sample]) {
  spec counted = coverage.counted_cells(cells, place)
  spec shade = shade_of(place, playground, cells, samples)
  claim 0 <= shade <= counted.size * samples.size
  claim (shade == counted.size * samples.size) == has_no_sun(place, playground, cells, samples)

  prove every cell in counted {
    (sun_map.shaded_minutes(playground, cells, samples, cell) == samples.size)
      == every sample in samples { sun_map.is_shaded(playground, cells, sample, cell) }
  }

  sum_is_at_most_whole(
    counted,
    cell => sun_map.shaded_minutes(playground, cells, samples, cell),
    samples.size,
  )
}

proof fn obstacle_gives_part(
  obstacle: Obstacle,
  place: Rect,
  playground: Plan,
  cells: Grid,
  samples: [Sample],
) {
  require playground.obstacles.has(obstacle)

  spec north = playground.north
  claim samples.sum(sample => providers.shaded_by(obstacle, north, cells, sample, place))
    <= shade_of(place, playground, cells, samples)

  counted = coverage.counted_cells(cells, place)
  sum_by_rows_or_columns(
    samples,
    counted,
    (sample, cell) => Int(sun_map.shades(obstacle, north, cells, sample, cell)),
    sample => providers.shaded_by(obstacle, north, cells, sample, place),
    cell => samples.count(sample => sun_map.shades(obstacle, north, cells, sample, cell)),
  )

  sum_le(
    counted,
    cell => samples.count(sample => sun_map.shades(obstacle, north, cells, sample, cell)),
    cell => sun_map.shaded_minutes(playground, cells, samples, cell),
  )
}

proof fn providers_give_part(
  named: [Provider],
  place: Rect,
  playground: Plan,
  cells: Grid,
  samples: [Sample],
) {
  require providers.are_right(named, place, playground, cells, samples)

  spec whole = shade_of(place, playground, cells, samples)
  claim every provider in named { 0 < provider.shade <= whole }

  prove every obstacle in playground.obstacles {
    samples.sum(sample => providers.shaded_by(obstacle, playground.north, cells, sample, place))
      <= whole
  } by {
    obstacle_gives_part(obstacle, place, playground, cells, samples)
  }
}

// A date's shade in a season is what `ask` finds with no season, if the plan has that date.
pub proof fn a_date_is_as_its_own_plan(
  question: Question,
  playground: Plan,
  cells: Grid,
  date: Date,
  place: Rect,
) {
  require question.season is none

  spec moved = Plan { ..playground, date }
  spec alone = during(question.hours, daylight_on(moved, question.dates(moved)))
  spec in_season = during(question.hours, playground.daylight(date))
  claim identical(alone, in_season)
  claim shade_of(place, moved, cells, alone) == shade_of(place, playground, cells, in_season)
}

// Nothing is named for a spot unless it's in leaf on one of the judged dates.
pub proof fn nothing_bare_is_named(
  named: [Provider],
  place: Rect,
  hours: Hours,
  playground: Plan,
  cells: Grid,
  dates: [Date],
) {
  spec asked = during(hours, daylight_on(playground, dates))

  require providers.are_right(named, place, playground, cells, asked)

  claim every provider in named {
    any obstacle in playground.obstacles {
      provider.name == obstacle.name and any date in dates { not obstacle.is_bare(date) }
    }
  }

  prove every sample in asked { dates.has(sample.date) }
  prove every obstacle in playground.obstacles {
    every sample in asked {
      if obstacle.is_bare(sample.date) {
        providers.shaded_by(obstacle, playground.north, cells, sample, place) == 0
      }
    }
  }
}
