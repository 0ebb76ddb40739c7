// Lemmas on a place's shade.
part of place_shade

pub proof fn next_date_follows(hours: Hours, playground: Plan, dates: [Date], at: Int) {
  require 0 <= at < dates.size

  spec done = daylight_on(playground, dates[..at])
  spec next = playground.daylight(dates[at])
  claim identical(daylight_on(playground, dates[..at + 1]), done + next)
  claim identical(
    during(hours, daylight_on(playground, dates[..at + 1])),
    during(hours, done) + during(hours, next),
  )
}

pub proof fn minutes_give_shade(place: Rect, playground: Plan, cells: Grid, samples: [Sample]) {
  claim shade_of(place, playground, cells, samples)
    == samples.sum(sample => providers.shaded_by_any(playground, cells, sample, place))

  sum_by_rows_or_columns(
    samples,
    coverage.counted_cells(cells, place),
    (sample, cell) => Int(sun_map.is_shaded(playground, cells, sample, cell)),
    sample => providers.shaded_by_any(playground, cells, sample, place),
    cell => sun_map.shaded_minutes(playground, cells, samples, cell),
  )
}

proof fn sum_is_at_most_whole(items: [Int], amount: fn(Int) -> Int, most: Int) {
  require every item in items { 0 <= amount(item) <= most }
  claim 0 <= items.sum(amount) <= items.size * most
  claim (items.sum(amount) == items.size * most) == every item in items { amount(item) == most }

  if items.size > 0 { sum_is_at_most_whole(items[..items.size - 1], amount, most) }
}

pub proof fn shade_is_at_most_whole(place: Rect, playground: Plan, cells: Grid, samples: [Sample]) {
  spec counted = coverage.counted_cells(cells, place)
  spec shade = shade_of(place, playground, cells, samples)
  claim 0 <= shade <= counted.size * samples.size
  claim (shade == counted.size * samples.size) == has_no_sun(place, playground, cells, samples)

  prove every cell in counted {
    (sun_map.shaded_minutes(playground, cells, samples, cell) == samples.size)
      == every sample in samples { sun_map.is_shaded(playground, cells, sample, cell) }
  }

  sum_is_at_most_whole(
    counted,
    cell => sun_map.shaded_minutes(playground, cells, samples, cell),
    samples.size,
  )
}

proof fn obstacle_gives_part(
  obstacle: Obstacle,
  place: Rect,
  playground: Plan,
  cells: Grid,
  samples: [Sample],
) {
  require playground.obstacles.has(obstacle)

  spec north = playground.north
  claim samples.sum(sample => providers.shaded_by(obstacle, north, cells, sample, place))
    <= shade_of(place, playground, cells, samples)

  counted = coverage.counted_cells(cells, place)
  sum_by_rows_or_columns(
    samples,
    counted,
    (sample, cell) => Int(sun_map.shades(obstacle, north, cells, sample, cell)),
    sample => providers.shaded_by(obstacle, north, cells, sample, place),
    cell => samples.count(sample => sun_map.shades(obstacle, north, cells, sample, cell)),
  )

  sum_le(
    counted,
    cell => samples.count(sample => sun_map.shades(obstacle, north, cells, sample, cell)),
    cell => sun_map.shaded_minutes(playground, cells, samples, cell),
  )
}

pub proof fn providers_give_part(
  named: [Provider],
  place: Rect,
  playground: Plan,
  cells: Grid,
  samples: [Sample],
) {
  require providers.are_right(named, place, playground, cells, samples)

  spec whole = shade_of(place, playground, cells, samples)
  claim every provider in named { 0 < provider.shade <= whole }

  prove every obstacle in playground.obstacles {
    samples.sum(sample => providers.shaded_by(obstacle, playground.north, cells, sample, place))
      <= whole
  } by {
    obstacle_gives_part(obstacle, place, playground, cells, samples)
  }
}
