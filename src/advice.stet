// Answers the question of where a bench should go.
import time { Date }
import ./bench { Shade, Shortlist, Spot }
import ./cell_size
import ./clock { Hours }
import ./coverage
import ./grid { Grid }
import ./measure { Extent, Length, Rect }
import ./plan { Obstacle, Plan }
import ./providers { Provider, Tally }
import ./season { Season }
import ./shares { Share }
import ./sun { Sample }
import ./sun_map { SunMap }

part proofs/advice

pub data Question { size: Extent, hours: Hours, shortlist: Shortlist, season: Season? = none }

// `by_date` has the spot's shade on each judged date.
pub data Suggestion { spot: Spot, providers: List<Provider>, by_date: List<Int> }

// `daylight` is how many minutes the sun is up in the question's hours.
pub data JudgedDate { date: Date, daylight: Size }

pub data Advice {
  question: Question,
  dates: List<JudgedDate>,
  daylight: Size,  // The total on those dates.
  cell: Length,    // The side of the cells that the shade was measured on.
  covered: Int,    // How many cells the bench covers.
  suggestions: List<Suggestion>,
}

pub table NoAdvice | message: Str {
  dark             | "the sun is down for all of those hours"
  too_narrow       | "the bench is too narrow to cover the middle of a cell. Use a smaller --cell"
  no_room          | "there's no room for a bench of that size"
}

// With no season, the plan's own date is the only one that's judged.
fn Question.dates(self, playground: Plan) -> List<Date> {
  if @season is some(judged) { judged.dates() } else { [playground.date] }
}

// Every minute of daylight on these dates.
spec fn daylight_on(playground: Plan, dates: [Date]) -> [Sample] {
  dates.flat_map(date => playground.daylight(date))
}

spec fn during(hours: Hours, samples: [Sample]) -> [Sample] {
  samples.filter(sample => hours.start <= sample.minute < hours.end)
}

// What the claims mean by a place's shade.
spec fn shade_of(place: Rect, playground: Plan, cells: Grid, samples: [Sample]) -> Int {
  opaque

  coverage.counted_cells(cells, place)
    .sum(cell => sun_map.shaded_minutes(playground, cells, samples, cell))
}

spec fn has_no_sun(place: Rect, playground: Plan, cells: Grid, samples: [Sample]) -> Bool {
  opaque

  every cell in coverage.counted_cells(cells, place) {
    every sample in samples { sun_map.is_shaded(playground, cells, sample, cell) }
  }
}

fn wanted(hours: Hours, samples: [Sample]) -> List<Sample> {
  samples.filter(sample => hours.has(sample.minute))
}

fn add_shade(edit totals: [u32], map: SunMap) {
  for cell, minutes in map.shaded { totals[cell] += minutes }
}

// Only one date's samples and map are held at a time.
fn best_spots(
  question: Question,
  playground: Plan,
  cells: Grid,
  dates: [Date],
  day: SunMap,
) -> List<Spot> {
  var in_hours = List.filled(cells.size(), u32(0)), all_day = List.filled(cells.size(), u32(0))
  for date in dates {
    samples = playground.daylight(date)
    add_shade(edit in_hours, SunMap.of(playground, cells, wanted(question.hours, samples)))
    if date == playground.date {
      add_shade(edit all_day, day)
    } else {
      add_shade(edit all_day, SunMap.of(playground, cells, samples))
    }
  }

  bench.suggest(playground, Shade { cells, in_hours, all_day }, question.size, question.shortlist)
}

// Finds what shades each spot, and its shade on each date.
fn explain(
  spots: [Spot],
  hours: Hours,
  playground: Plan,
  cells: Grid,
  dates: [Date],
) -> List<Suggestion> {
  var tallies = spots.map(spot => Tally.new(spot.place, playground))
  var suggestions =
    spots.map(spot => Suggestion { spot, providers: [], by_date: List.filled(dates.size, 0) })
  for number, date in dates {
    samples = wanted(hours, playground.daylight(date))
    for at in 0..spots.size {
      suggestions[at].by_date[number] = tallies[at].add(playground, cells, samples)
    }
  }

  for at in 0..spots.size { suggestions[at].providers = tallies[at].named(playground) }
  suggestions
}

// `day` is for the whole of the plan's own date.
pub fn ask(question: Question, playground: Plan, cells: Grid, day: SunMap) -> Advice {
  proved require cells.fits(playground.ground)
  proved require day.is_of(playground, cells, playground.daylight(playground.date))
  spec samples = daylight_on(playground, question.dates(playground))
  spec asked = during(question.hours, samples)
  claim if succeeds {
    result.question == question and result.daylight == asked.size and result.cell == cells.cell
  }

  // Shares that aren't rough rest on at least 10 cells each way.
  claim if succeeds and not result.is_rough() {
    every suggestion in result.suggestions {
      cells.middles_within(suggestion.spot.place.width) >= 10
        and cells.middles_within(suggestion.spot.place.depth) >= 10
    }
  }

  // Each suggestion is a tested position, and its shade is that of the hours that were asked for.
  claim if succeeds {
    every suggestion in result.suggestions {
      bench.is_tested_either_way(playground, cells, question.size, suggestion.spot.place)
        and suggestion.spot.shade == shade_of(suggestion.spot.place, playground, cells, asked)
        and suggestion.spot.all_day == shade_of(suggestion.spot.place, playground, cells, samples)
    }
  }

  // No tested position has more shade in those hours than the first, or as much and a shadier day.
  claim every place: Rect {
    if succeeds and bench.is_tested_either_way(playground, cells, question.size, place) {
      not result.suggestions[0].spot.is_beaten_by(
        shade_of(place, playground, cells, asked),
        shade_of(place, playground, cells, samples),
      )
    }
  }

  // A spot's shade is at most the whole that `thousandths` divides by, and is all of that just if
  // no counted cell has any sun.
  claim if succeeds {
    every suggestion in result.suggestions {
      place = suggestion.spot.place
      whole = result.covered * result.daylight
      result.covered == coverage.counted_cells(cells, place).size
        and 0 <= suggestion.spot.shade <= whole
        and (suggestion.spot.shade == whole) == has_no_sun(place, playground, cells, asked)
    }
  }

  // What's named is just what shades each spot in those hours.
  claim if succeeds {
    every suggestion in result.suggestions {
      providers.are_right(suggestion.providers, suggestion.spot.place, playground, cells, asked)
    }
  }

  // No obstacle's share is more than its spot's.
  claim if succeeds {
    every suggestion in result.suggestions {
      every provider in suggestion.providers { 0 < provider.shade <= suggestion.spot.shade }
    }
  }

  // The rest follow in order.
  claim if succeeds {
    every later in 1..result.suggestions.size {
      result.suggestions[later].spot.shade <= result.suggestions[later - 1].spot.shade
    }
  }

  // There's advice just if the bench is over half a cell each way, the sun is up, and there's room.
  claim succeeds
    == (2 * min(question.size.width, question.size.depth) > cells.cell
      and asked.size > 0
      and any place: Rect {
        bench.is_tested_either_way(playground, cells, question.size, place)
      })

  covered = cells.covered_by(question.size)
  if covered == 0 { fail NoAdvice.too_narrow }
  dates = question.dates(playground)
  judged = dates.map(date => JudgedDate {
    date,
    daylight: wanted(question.hours, playground.daylight(date)).size,
  })

  daylight = judged.sum(one => one.daylight)
  if daylight == 0 { fail NoAdvice.dark }

  spots = best_spots(question, playground, cells, dates, day)
  if spots.is_empty() { fail NoAdvice.no_room }
  prove bench.is_tested_either_way(playground, cells, question.size, spots[0].place)
  proof tested_places_are_held(playground, cells, question.size)
  prove every spot in spots {
    covered == coverage.counted_cells(cells, spot.place).size
      and 0 <= spot.shade <= covered * asked.size
      and (spot.shade == covered * asked.size) == has_no_sun(spot.place, playground, cells, asked)
  } by {
    coverage.counted_cells_are_a_block(cells, spot.place)
    shade_is_at_most_whole(spot.place, playground, cells, asked)
  }

  suggestions = explain(spots, question.hours, playground, cells, dates)
  prove every suggestion in suggestions {
    every provider in suggestion.providers { 0 < provider.shade <= suggestion.spot.shade }
  } by {
    providers_give_part(suggestion.providers, suggestion.spot.place, playground, cells, asked)
  }

  Advice { question, dates: judged, daylight, cell: cells.cell, covered, suggestions }
}

pub fn Advice.is_rough(self) -> Bool { cell_size.is_too_coarse(@cell, @question.size) }

pub fn Advice.on_each_date(self, suggestion: Suggestion) -> List<Share> {
  List.filled_by(@dates.size, at => Share {
    date: @dates[at].date,
    daylight: @dates[at].daylight,
    shade: suggestion.by_date[at],
  })
}

// An amount of shade, in thousandths of what would cover the bench for this many minutes. It's
// rounded down, so that 1000 means that no cell under it has any sun.
pub fn Advice.thousandths(self, shade: Int, daylight: Size) -> Int {
  spec whole = @covered * daylight
  claim if shade >= 0 and whole > 0 { result * whole <= 1000 * shade < (result + 1) * whole }
  claim if 0 <= shade <= whole { 0 <= result <= 1000 and (result == 1000) == (shade == whole) }

  shade * 1000 / (@covered * daylight)
}
