// A spot's share of shade, and how it changes through a season.
import time { Date }

// It's rounded down, so that 1000 means that no cell under the spot has any sun.
pub fn thousandths(shade: Int, whole: Int) -> Int {
  claim if shade >= 0 and whole > 0 { result * whole <= 1000 * shade < (result + 1) * whole }
  claim if 0 <= shade <= whole { 0 <= result <= 1000 and (result == 1000) == (shade == whole) }

  shade * 1000 / whole
}

// The minutes of daylight in the chosen hours, on a date or over its month, and the shade that each
// suggested spot has in them. A spot is known by its place in the ranking, counting from 0.
pub data Shares { date: Date, daylight: Size, shade: List<Int> }

pub fn Shares.is_dark(self) -> Bool { @daylight == 0 }

// The place of the date with the spot's lowest share before rounding, or none if all of them are
// dark.
pub fn least(days: [Shares], spot: Size) -> Size? {
  require every day in days { spot < day.shade.size }
  claim (result is none) == every day in days { day.daylight == 0 }
  claim if result is some(at) { at < days.size and days[at].daylight > 0 }

  // No date that has daylight has a lower share, and each earlier one has a higher.
  claim if result is some(at) {
    every other in 0..days.size {
      (its, lowest) =
        (days[other].shade[spot] * days[at].daylight, days[at].shade[spot] * days[other].daylight)
      days[other].daylight == 0 or its > lowest or (its == lowest and other >= at)
    }
  }

  // The least never promises more than the season's share does.
  claim if result is some(at) and every day in days { day.shade[spot] >= 0 } {
    days[at].shade[spot] * days.sum(day => day.daylight)
      <= days.sum(day => day.shade[spot]) * days[at].daylight
  }

  var lowest: Size? = none
  for at, day in days {
    if day.is_dark() { continue }
    if lowest is some(best)
        and day.shade[spot] * days[best].daylight >= days[best].shade[spot] * day.daylight {
      continue
    }

    lowest = at
  }

  lowest
}

// The totals of each month that has any daylight. The days are in order.
pub fn by_month(days: [Shares]) -> List<Shares> {
  days
    .chunks_by(day => day.date.year_month())
    .map(month => Shares {
      date: month[0].date,
      daylight: month.sum(day => day.daylight),
      shade: List.filled_by(month[0].shade.size, spot => month.sum(day => day.shade[spot])),
    })
    .filter(month => not month.is_dark())
}
