// Answers the question of where a bench should go.
import time { Date }
import ./bench { Shade, Shortlist, Spot }
import ./cell_size
import ./clock { Hours }
import ./coverage
import ./explanation { Suggestion, has_dates, has_shade }
import ./grid { Grid }
import ./measure { Extent, Length, Rect }
import ./place_shade { daylight_on, during, has_no_sun, shade_of }
import ./plan { Plan }
import ./providers { Provider }
import ./season { Season }
import ./shares { Shares }
import ./sun { Sample }
import ./sun_map { SunMap }
import ./totals { total_daylight, total_shade }

part advice_claims, proofs/advice

pub data Question { size: Extent, hours: Hours, shortlist: Shortlist, season: Season? = none }

pub data Advice {
  question: Question,
  daylight: Size,  // The minutes that the sun is up in the question's hours, on all judged dates.
  cell: Length,    // The side of the cells that the shade was measured on.
  covered: Int,    // How many cells the bench covers.
  suggestions: List<Suggestion>,
  by_date: List<Shares>,  // One for each judged date.
}

pub type NoAdvice = dark | too_narrow | no_room | no_room_at_corners(cell: Length)

// With no season, the plan's own date is the only one that's judged.
fn Question.dates(self, playground: Plan) -> List<Date> {
  claim result == if @season is some(judged) { judged.dates() } else { [playground.date] }

  if @season is some(judged) { judged.dates() } else { [playground.date] }
}

// The best first, or none if the bench fits nowhere.
fn shadiest_spots(question: Question, playground: Plan, cells: Grid, day: SunMap) -> List<Spot> {
  proved require cells.fits(playground.ground)
  proved require day.is_of(playground, cells, playground.daylight(playground.date))
  claim question.is_ranking(result, playground, cells)
  claim every spot in result { cells.holds(spot.place) }

  dates = question.dates(playground)
  (in_hours, all_day) = total_shade(question.hours, playground, cells, dates, day)
  proof tested_places_are_held(playground, cells, question.size)
  proof totals.totals_give_shade(in_hours, playground, cells, question.asked(playground))
  proof totals.totals_give_shade(all_day, playground, cells, question.samples(playground))
  bench.suggest(playground, Shade { cells, in_hours, all_day }, question.size, question.shortlist)
}

// If the bench would fit on the empty ground, there may be room between the grid's corners.
fn lack_of_room(size: Extent, ground: Extent, cell: Length) -> NoAdvice {
  if ground.holds(size) or ground.holds(size.turned()) {
    :no_room_at_corners(cell)
  } else {
    :no_room
  }
}

// `day` is for the whole of the plan's own date. advice_claims.stet has the terms of the claims.
pub fn ask(question: Question, playground: Plan, cells: Grid, day: SunMap) -> Advice {
  proved require cells.fits(playground.ground)
  proved require day.is_of(playground, cells, playground.daylight(playground.date))
  claim if succeeds {
    result.question == question
      and result.daylight == question.asked(playground).size
      and result.cell == cells.cell
  }

  claim if succeeds {
    question.is_ranking(result.suggestions.map(one => one.spot), playground, cells)
  }

  claim if succeeds { result.has_right_dates(playground, cells) }
  claim if succeeds { result.has_right_wholes(playground, cells) }
  claim if succeeds { result.has_right_names(playground, cells) }
  claim if succeeds and not result.is_rough() { result.has_enough_cells(cells) }

  // There's advice just if the bench is over half a cell each way, the sun is up, and there's room.
  claim succeeds
    == (2 * min(question.size.width, question.size.depth) > cells.cell
      and question.asked(playground).size > 0
      and any place: Rect {
        bench.is_tested_either_way(playground, cells, question.size, place)
      })

  // It's said that there's no room at all only if the bench can't lie anywhere on the ground.
  claim every place: Rect {
    extent = Extent { width: place.width, depth: place.depth }
    if fails NoAdvice.no_room and (extent == question.size or extent == question.size.turned()) {
      not bench.is_on_ground(playground, place)
    }
  }

  covered = cells.covered_by(question.size)
  if covered == 0 { fail NoAdvice.too_narrow }

  dates = question.dates(playground)
  daylight = total_daylight(question.hours, playground, dates)
  if daylight == 0 { fail NoAdvice.dark }

  spots = shadiest_spots(question, playground, cells, day)
  if spots.is_empty() {
    fail lack_of_room(question.size, playground.ground, cells.cell)
  }

  (suggestions, by_date) = explanation.explain(spots, question.hours, playground, cells, dates)
  answer = Advice { question, daylight, cell: cells.cell, covered, suggestions, by_date }
  proof numbers_agree(answer, spots, playground, cells)
  answer
}

pub fn Advice.is_rough(self) -> Bool { cell_size.is_too_coarse(@cell, @question.size) }

// The ground's shade behind anything lower than this says little of a seated child's.
const low_height = 2000

pub fn Advice.names_something_low(self) -> Bool {
  @suggestions.any(suggestion => suggestion.providers.any(provider => provider.height < low_height))
}

// The judged date on which a spot has its lowest share.
pub fn Advice.least(self, spot: Size) -> read Shares {
  @by_date[shares.least(@by_date, spot) else panic("there's no advice without daylight")]
}

// The share that this much shade is of what would cover the bench for this many minutes.
pub fn Advice.thousandths(self, shade: Int, daylight: Size) -> Int {
  claim result == shares.thousandths(shade, @covered * daylight)

  shares.thousandths(shade, @covered * daylight)
}
