// Finds what shades each chosen spot, and how much shade it has on each judged date.
import time { Date }
import ./bench { Spot }
import ./clock { Hours }
import ./grid { Grid }
import ./measure { Rect }
import ./place_shade {
  daylight_on, during, minutes_give_shade, next_date_follows, shade_of, wanted,
}
import ./plan { Plan }
import ./providers { Provider, Tally }
import ./shares { Shares }
import ./sun { Sample }

part proofs/explanation

pub data Suggestion { spot: Spot, providers: List<Provider> }

// Whether these are the dates, each with its own daylight in those hours.
pub spec fn has_dates(by_date: [Shares], hours: Hours, playground: Plan, dates: [Date]) -> Bool {
  by_date.size == dates.size and every at, day in by_date {
    day.date == dates[at] and day.daylight == during(hours, playground.daylight(dates[at])).size
  }
}

// Whether the shade that each date has for this spot is the place's own, in those hours.
pub spec fn has_shade(
  by_date: [Shares],
  spot: Int,
  place: Rect,
  hours: Hours,
  playground: Plan,
  cells: Grid,
) -> Bool {
  every day in by_date {
    0 <= spot < day.shade.size
      and day.shade[spot]
        == shade_of(place, playground, cells, during(hours, playground.daylight(day.date)))
  }
}

// Whether there's a tally for each spot, which has counted just these samples.
spec fn are_tallies(
  tallies: [Tally],
  spots: [Spot],
  playground: Plan,
  cells: Grid,
  samples: [Sample],
) -> Bool {
  tallies.size == spots.size and every at, tally in tallies {
    tally.place == spots[at].place
      and tally.is_of(playground, cells)
      and identical(tally.counted, samples)
  }
}

// Counts a date's minutes for every spot, and returns each one's shade in them.
fn add_date(edit tallies: [Tally], playground: Plan, cells: Grid, samples: [Sample]) -> List<Int> {
  proved require every tally in tallies { tally.is_of(playground, cells) }
  claim result.size == tallies.size and every at, tally in tallies {
    tally.place == (old tallies)[at].place
      and tally.is_of(playground, cells)
      and identical(tally.counted, (old tallies)[at].counted + samples)
      and result[at] == shade_of(tally.place, playground, cells, samples)
  }

  var shade = List<Int>()
  shade.reserve(tallies.size)
  for at in 0..tallies.size {
    proof minutes_give_shade(tallies[at].place, playground, cells, samples)
    shade.push(tallies[at].add(playground, cells, samples))
  }

  shade
}

// Only one date's samples are held at a time.
pub fn explain(
  spots: [Spot],
  hours: Hours,
  playground: Plan,
  cells: Grid,
  dates: [Date],
) -> (List<Suggestion>, List<Shares>) {
  proved require every spot in spots { cells.holds(spot.place) }
  spec asked = during(hours, daylight_on(playground, dates))
  claim result.0.size == spots.size and has_dates(result.1, hours, playground, dates)
  claim every at, spot in spots {
    result.0[at].spot == spot
      and providers.are_right(result.0[at].providers, spot.place, playground, cells, asked)
      and has_shade(result.1, at, spot.place, hours, playground, cells)
  }

  var tallies = spots.map(spot => Tally.new(spot.place, playground)), by_date = List<Shares>()
  for done, date in dates {
    invariant are_tallies(
      tallies,
      spots,
      playground,
      cells,
      during(hours, daylight_on(playground, dates[..done])),
    )
    invariant every at, spot in spots {
      has_shade(by_date, at, spot.place, hours, playground, cells)
    }

    samples = wanted(hours, playground.daylight(date))
    shade = add_date(edit tallies, playground, cells, samples)
    by_date.push(Shares { date, daylight: samples.size, shade })
  }

  var suggestions = List<Suggestion>()
  for at, tally in take tallies {
    suggestions.push(Suggestion { spot: spots[at], providers: tally.named(playground) })
  }

  (suggestions, by_date)
}
