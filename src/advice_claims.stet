// The terms in which `ask` says what it promises.
part of advice

// Every minute of daylight on the judged dates.
spec fn Question.samples(self, playground: Plan) -> [Sample] {
  daylight_on(playground, @dates(playground))
}

// Those that are in the question's hours.
spec fn Question.asked(self, playground: Plan) -> [Sample] { during(@hours, @samples(playground)) }

// The spot is a tested position, and has its own shade in those hours and in the whole day.
spec fn Question.is_measured(self, spot: Spot, playground: Plan, cells: Grid) -> Bool {
  bench.is_tested_either_way(playground, cells, @size, spot.place)
    and spot.shade == shade_of(spot.place, playground, cells, @asked(playground))
    and spot.all_day == shade_of(spot.place, playground, cells, @samples(playground))
}

// No tested position has more shade in those hours than the first spot, or as much and a shadier
// day. The rest follow in order.
spec fn Question.is_ranking(self, spots: [Spot], playground: Plan, cells: Grid) -> Bool {
  is_first_best = every place: Rect {
    if bench.is_tested_either_way(playground, cells, @size, place) {
      spots.size > 0
        and not spots[0].is_beaten_by(
          shade_of(place, playground, cells, @asked(playground)),
          shade_of(place, playground, cells, @samples(playground)),
        )
    }
  }

  is_first_best
    and (every later in 1..spots.size { spots[later].shade <= spots[later - 1].shade })
    and every spot in spots { @is_measured(spot, playground, cells) }
}

// The judged dates are the question's, each with its own daylight in those hours. A spot's shade on
// each is that date's own. The season's daylight and shade are their sums.
spec fn Advice.has_right_dates(self, playground: Plan, cells: Grid) -> Bool {
  has_dates(@by_date, @question.hours, playground, @question.dates(playground))
    and @daylight == @by_date.sum(day => day.daylight)
    and every at, suggestion in @suggestions {
      has_shade(@by_date, at, suggestion.spot.place, @question.hours, playground, cells)
        and suggestion.spot.shade == @by_date.sum(day => day.shade[at])
    }
}

// A spot's shade is at most the whole that `thousandths` divides by, and is all of that just if no
// counted cell has any sun.
spec fn Advice.has_right_wholes(self, playground: Plan, cells: Grid) -> Bool {
  every suggestion in @suggestions {
    (place, shade) = (suggestion.spot.place, suggestion.spot.shade)
    whole = @covered * @daylight
    @covered == coverage.counted_cells(cells, place).size
      and 0 <= shade <= whole
      and (shade == whole) == has_no_sun(place, playground, cells, @question.asked(playground))
  }
}

// What's named is just what shades each spot in those hours, and no obstacle's share is more than
// its spot's.
spec fn Advice.has_right_names(self, playground: Plan, cells: Grid) -> Bool {
  every suggestion in @suggestions {
    (named, spot) = (suggestion.providers, suggestion.spot)
    providers.are_right(named, spot.place, playground, cells, @question.asked(playground))
      and every provider in named { 0 < provider.shade <= spot.shade }
  }
}

// Every spot has at least 10 counted cells each way.
spec fn Advice.has_enough_cells(self, cells: Grid) -> Bool {
  every suggestion in @suggestions {
    cells.middles_within(suggestion.spot.place.width) >= 10
      and cells.middles_within(suggestion.spot.place.depth) >= 10
  }
}
