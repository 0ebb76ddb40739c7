// Lemmas on the advice.
part of advice

// What's on the ground covers only middles that are on the ground, and the grid has all of those.
proof fn tested_places_are_held(playground: Plan, cells: Grid, size: Extent) {
  require cells.fits(playground.ground)
  claim every place: Rect {
    if bench.is_tested_either_way(playground, cells, size, place) { cells.holds(place) }
  }
}

proof fn tested_places_have_enough_cells(playground: Plan, cells: Grid, size: Extent) {
  claim every place: Rect {
    if bench.is_tested_either_way(playground, cells, size, place)
        and min(size.width, size.depth) >= 10 * cells.cell {
      cells.middles_within(place.width) >= 10 and cells.middles_within(place.depth) >= 10
    }
  }
}

// A date's shade in a season is what `ask` finds with no season, if the plan has that date.
pub proof fn a_date_is_as_its_own_plan(
  question: Question,
  playground: Plan,
  cells: Grid,
  date: Date,
  place: Rect,
) {
  require question.season is none

  spec moved = Plan { ..playground, date }
  spec alone = during(question.hours, daylight_on(moved, question.dates(moved)))
  spec in_season = during(question.hours, playground.daylight(date))
  claim identical(alone, in_season)
  claim shade_of(place, moved, cells, alone) == shade_of(place, playground, cells, in_season)
}

// Nothing is named for a spot unless it's in leaf on one of the judged dates.
pub proof fn nothing_bare_is_named(
  named: [Provider],
  place: Rect,
  hours: Hours,
  playground: Plan,
  cells: Grid,
  dates: [Date],
) {
  spec asked = during(hours, daylight_on(playground, dates))

  require providers.are_right(named, place, playground, cells, asked)

  claim every provider in named {
    any obstacle in playground.obstacles {
      provider.name == obstacle.name and any date in dates { not obstacle.is_bare(date) }
    }
  }

  prove every sample in asked { dates.has(sample.date) }
  prove every obstacle in playground.obstacles {
    every sample in asked {
      if obstacle.is_bare(sample.date) {
        providers.shaded_by(obstacle, playground.north, cells, sample, place) == 0
      }
    }
  }
}
