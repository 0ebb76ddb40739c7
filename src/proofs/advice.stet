// Lemmas on the advice.
part of advice

// What's on the ground covers only middles that are on the ground, and the grid has all of those.
proof fn tested_places_are_held(playground: Plan, cells: Grid, size: Extent) {
  require cells.fits(playground.ground)
  claim every place: Rect {
    if bench.is_tested_either_way(playground, cells, size, place) { cells.holds(place) }
  }
}

proof fn tested_places_have_enough_cells(playground: Plan, cells: Grid, size: Extent) {
  claim every place: Rect {
    if bench.is_tested_either_way(playground, cells, size, place)
        and min(size.width, size.depth) >= 10 * cells.cell {
      cells.middles_within(place.width) >= 10 and cells.middles_within(place.depth) >= 10
    }
  }
}

// The ranking and the explanation count the same shade in two ways, by cells and by minutes.
proof fn numbers_agree(answer: Advice, spots: [Spot], playground: Plan, cells: Grid) {
  spec question = answer.question
  spec dates = question.dates(playground)
  spec asked = question.asked(playground)

  require answer.daylight == asked.size and answer.cell == cells.cell
  require answer.covered == cells.covered_by(question.size)
  require every spot in spots {
    question.is_measured(spot, playground, cells) and cells.holds(spot.place)
  }

  require answer.suggestions.size == spots.size
  require has_dates(answer.by_date, question.hours, playground, dates)
  require every at, suggestion in answer.suggestions {
    suggestion.spot == spots[at]
      and providers.are_right(suggestion.providers, spots[at].place, playground, cells, asked)
      and has_shade(answer.by_date, at, spots[at].place, question.hours, playground, cells)
  }

  claim answer.has_right_dates(playground, cells)
  claim answer.has_right_wholes(playground, cells)
  claim answer.has_right_names(playground, cells)
  claim if not answer.is_rough() { answer.has_enough_cells(cells) }

  tested_places_have_enough_cells(playground, cells, question.size)
  explanation.daylight_adds_up(answer.by_date, question.hours, playground, dates)
  prove every at, suggestion in answer.suggestions {
    suggestion.spot.shade == answer.by_date.sum(day => day.shade[at])
  } by {
    explanation.shade_adds_up(
      answer.by_date, at, suggestion.spot.place, question.hours, playground, cells, dates,
    )
  }

  prove every spot in spots {
    whole = answer.covered * asked.size
    answer.covered == coverage.counted_cells(cells, spot.place).size
      and 0 <= spot.shade <= whole
      and (spot.shade == whole) == has_no_sun(spot.place, playground, cells, asked)
  } by {
    coverage.counted_cells_are_a_block(cells, spot.place)
    place_shade.shade_is_at_most_whole(spot.place, playground, cells, asked)
  }

  prove every suggestion in answer.suggestions {
    every provider in suggestion.providers { 0 < provider.shade <= suggestion.spot.shade }
  } by {
    place_shade.providers_give_part(
      suggestion.providers, suggestion.spot.place, playground, cells, asked,
    )
  }
}

// A date's shade in a season is what `ask` finds with no season, if the plan has that date.
pub proof fn a_date_is_as_its_own_plan(
  question: Question,
  playground: Plan,
  cells: Grid,
  date: Date,
  place: Rect,
) {
  require question.season is none

  spec moved = Plan { ..playground, date }
  spec alone = during(question.hours, daylight_on(moved, question.dates(moved)))
  spec in_season = during(question.hours, playground.daylight(date))
  claim identical(alone, in_season)
  claim shade_of(place, moved, cells, alone) == shade_of(place, playground, cells, in_season)
}

// Nothing is named for a spot unless it's in leaf on one of the judged dates.
pub proof fn nothing_bare_is_named(
  named: [Provider],
  place: Rect,
  hours: Hours,
  playground: Plan,
  cells: Grid,
  dates: [Date],
) {
  spec asked = during(hours, daylight_on(playground, dates))

  require providers.are_right(named, place, playground, cells, asked)

  claim every provider in named {
    any obstacle in playground.obstacles {
      provider.name == obstacle.name and any date in dates { not obstacle.is_bare(date) }
    }
  }

  prove every sample in asked { dates.has(sample.date) }
  prove every obstacle in playground.obstacles {
    every sample in asked {
      if obstacle.is_bare(sample.date) {
        providers.shaded_by(obstacle, playground.north, cells, sample, place) == 0
      }
    }
  }
}
