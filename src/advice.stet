// Answers the question of where a bench should go.
import time { Date }
import ./bench { Shade, Shortlist }
import ./cell_size
import ./clock { Hours }
import ./coverage
import ./explanation { Suggestion, has_dates, has_shade }
import ./grid { Grid }
import ./measure { Extent, Length, Rect }
import ./place_shade { daylight_on, during, has_no_sun, shade_of }
import ./plan { Plan }
import ./providers { Provider }
import ./season { Season }
import ./shares { Shares }
import ./sun_map { SunMap }
import ./totals { total_daylight, total_shade }

part proofs/advice

pub data Question { size: Extent, hours: Hours, shortlist: Shortlist, season: Season? = none }

pub data Advice {
  question: Question,
  daylight: Size,  // The minutes that the sun is up in the question's hours, on all judged dates.
  cell: Length,    // The side of the cells that the shade was measured on.
  covered: Int,    // How many cells the bench covers.
  suggestions: List<Suggestion>,
  by_date: List<Shares>,  // One for each judged date.
}

pub type NoAdvice = dark | too_narrow | no_room | no_room_at_corners(cell: Length)

// With no season, the plan's own date is the only one that's judged.
fn Question.dates(self, playground: Plan) -> List<Date> {
  claim result == if @season is some(judged) { judged.dates() } else { [playground.date] }

  if @season is some(judged) { judged.dates() } else { [playground.date] }
}

// `day` is for the whole of the plan's own date.
pub fn ask(question: Question, playground: Plan, cells: Grid, day: SunMap) -> Advice {
  proved require cells.fits(playground.ground)
  proved require day.is_of(playground, cells, playground.daylight(playground.date))
  spec samples = daylight_on(playground, question.dates(playground))
  spec asked = during(question.hours, samples)
  claim if succeeds {
    result.question == question and result.daylight == asked.size and result.cell == cells.cell
  }

  // The judged dates are the question's, each with its own daylight in those hours.
  claim if succeeds {
    has_dates(result.by_date, question.hours, playground, question.dates(playground))
      and result.daylight == result.by_date.sum(one => one.daylight)
  }

  // A spot's shade on each date is that date's own, and the season's is their sum.
  claim if succeeds {
    every at, suggestion in result.suggestions {
      has_shade(result.by_date, at, suggestion.spot.place, question.hours, playground, cells)
        and suggestion.spot.shade == result.by_date.sum(one => one.shade[at])
    }
  }

  // Shares that aren't rough rest on at least 10 cells each way.
  claim if succeeds and not result.is_rough() {
    every suggestion in result.suggestions {
      cells.middles_within(suggestion.spot.place.width) >= 10
        and cells.middles_within(suggestion.spot.place.depth) >= 10
    }
  }

  // Each suggestion is a tested position, and its shade is that of the hours that were asked for.
  claim if succeeds {
    every suggestion in result.suggestions {
      bench.is_tested_either_way(playground, cells, question.size, suggestion.spot.place)
        and suggestion.spot.shade == shade_of(suggestion.spot.place, playground, cells, asked)
        and suggestion.spot.all_day == shade_of(suggestion.spot.place, playground, cells, samples)
    }
  }

  // No tested position has more shade in those hours than the first, or as much and a shadier day.
  claim every place: Rect {
    if succeeds and bench.is_tested_either_way(playground, cells, question.size, place) {
      not result.suggestions[0].spot.is_beaten_by(
        shade_of(place, playground, cells, asked),
        shade_of(place, playground, cells, samples),
      )
    }
  }

  // A spot's shade is at most the whole that `thousandths` divides by, and is all of that just if
  // no counted cell has any sun.
  claim if succeeds {
    every suggestion in result.suggestions {
      place = suggestion.spot.place
      whole = result.covered * result.daylight
      result.covered == coverage.counted_cells(cells, place).size
        and 0 <= suggestion.spot.shade <= whole
        and (suggestion.spot.shade == whole) == has_no_sun(place, playground, cells, asked)
    }
  }

  // What's named is just what shades each spot in those hours.
  claim if succeeds {
    every suggestion in result.suggestions {
      providers.are_right(suggestion.providers, suggestion.spot.place, playground, cells, asked)
    }
  }

  // No obstacle's share is more than its spot's.
  claim if succeeds {
    every suggestion in result.suggestions {
      every provider in suggestion.providers { 0 < provider.shade <= suggestion.spot.shade }
    }
  }

  // The rest follow in order.
  claim if succeeds {
    every later in 1..result.suggestions.size {
      result.suggestions[later].spot.shade <= result.suggestions[later - 1].spot.shade
    }
  }

  // There's advice just if the bench is over half a cell each way, the sun is up, and there's room.
  claim succeeds
    == (2 * min(question.size.width, question.size.depth) > cells.cell
      and asked.size > 0
      and any place: Rect {
        bench.is_tested_either_way(playground, cells, question.size, place)
      })

  // It's said that there's no room at all only if the bench can't lie anywhere on the ground.
  claim every place: Rect {
    extent = Extent { width: place.width, depth: place.depth }
    if fails NoAdvice.no_room and (extent == question.size or extent == question.size.turned()) {
      not bench.is_on_ground(playground, place)
    }
  }

  covered = cells.covered_by(question.size)
  if covered == 0 { fail NoAdvice.too_narrow }
  dates = question.dates(playground)
  daylight = total_daylight(question.hours, playground, dates)
  if daylight == 0 { fail NoAdvice.dark }

  (in_hours, all_day) = total_shade(question.hours, playground, cells, dates, day)
  shade = Shade { cells, in_hours, all_day }
  spots = bench.suggest(playground, shade, question.size, question.shortlist)
  if spots.is_empty() {
    fits = playground.ground.holds(question.size) or playground.ground.holds(question.size.turned())
    fail if fits { NoAdvice.no_room_at_corners(cells.cell) } else { NoAdvice.no_room }
  }

  prove bench.is_tested_either_way(playground, cells, question.size, spots[0].place)
  proof tested_places_are_held(playground, cells, question.size)
  proof tested_places_have_enough_cells(playground, cells, question.size)
  proof totals.totals_give_shade(in_hours, playground, cells, asked)
  proof totals.totals_give_shade(all_day, playground, cells, samples)
  prove every spot in spots {
    covered == coverage.counted_cells(cells, spot.place).size
      and 0 <= spot.shade <= covered * asked.size
      and (spot.shade == covered * asked.size) == has_no_sun(spot.place, playground, cells, asked)
  } by {
    coverage.counted_cells_are_a_block(cells, spot.place)
    place_shade.shade_is_at_most_whole(spot.place, playground, cells, asked)
  }

  (suggestions, by_date) = explanation.explain(spots, question.hours, playground, cells, dates)
  prove every suggestion in suggestions {
    every provider in suggestion.providers { 0 < provider.shade <= suggestion.spot.shade }
  } by {
    place_shade.providers_give_part(
      suggestion.providers, suggestion.spot.place, playground, cells, asked,
    )
  }

  proof explanation.daylight_adds_up(by_date, question.hours, playground, dates)
  prove every at, suggestion in suggestions {
    suggestion.spot.shade == by_date.sum(one => one.shade[at])
  } by {
    explanation.shade_adds_up(
      by_date, at, suggestion.spot.place, question.hours, playground, cells, dates,
    )
  }

  Advice { question, daylight, cell: cells.cell, covered, suggestions, by_date }
}

pub fn Advice.is_rough(self) -> Bool { cell_size.is_too_coarse(@cell, @question.size) }

// The ground's shade behind anything lower than this says little of a seated child's.
const low_height = 2000

pub fn Advice.names_something_low(self) -> Bool {
  @suggestions.any(suggestion => suggestion.providers.any(provider => provider.height < low_height))
}

// The judged date on which a spot has its lowest share.
pub fn Advice.least(self, spot: Size) -> read Shares {
  @by_date[shares.least(@by_date, spot) else panic("there's no advice without daylight")]
}

// The share that this much shade is of what would cover the bench for this many minutes.
pub fn Advice.thousandths(self, shade: Int, daylight: Size) -> Int {
  claim result == shares.thousandths(shade, @covered * daylight)

  shares.thousandths(shade, @covered * daylight)
}
