// A spot's share of shade, and how it changes through a season.
import time { Date }

// It's rounded down, so that 1000 means that no cell under the spot has any sun.
pub fn thousandths(shade: Int, whole: Int) -> Int {
  claim if shade >= 0 and whole > 0 { result * whole <= 1000 * shade < (result + 1) * whole }
  claim if 0 <= shade <= whole { 0 <= result <= 1000 and (result == 1000) == (shade == whole) }

  shade * 1000 / whole
}

// A spot's shade and the minutes of daylight in the chosen hours, on a date or over its month.
pub data Share { date: Date, daylight: Size, shade: Int }

pub fn Share.is_dark(self) -> Bool { @daylight == 0 }

// The place of the date with the lowest share before rounding, or none if all of them are dark.
pub fn least(days: [Share]) -> Size? {
  claim (result is none) == every day in days { day.daylight == 0 }
  claim if result is some(at) { at < days.size and days[at].daylight > 0 }

  // No date that has daylight has a lower share, and each earlier one has a higher.
  claim if result is some(at) {
    every other in 0..days.size {
      (its, lowest) = (days[other].shade * days[at].daylight, days[at].shade * days[other].daylight)
      days[other].daylight == 0 or its > lowest or (its == lowest and other >= at)
    }
  }

  // The least never promises more than the season's share does.
  claim if result is some(at) and every day in days { day.shade >= 0 } {
    days[at].shade * days.sum(day => day.daylight) <= days.sum(day => day.shade) * days[at].daylight
  }

  var lowest: Size? = none
  for at, day in days {
    if day.is_dark() { continue }
    if lowest is some(best) and day.shade * days[best].daylight >= days[best].shade * day.daylight {
      continue
    }

    lowest = at
  }

  lowest
}

// The totals of each month that has any daylight. The days are in order.
pub fn by_month(days: [Share]) -> List<Share> {
  days
    .chunks_by(day => day.date.year_month())
    .map(month => Share {
      date: month[0].date,
      daylight: month.sum(day => day.daylight),
      shade: month.sum(day => day.shade),
    })
    .filter(month => not month.is_dark())
}
