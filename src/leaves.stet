// The part of every year in which a tree is in leaf.
import time { Date }

// Days are counted as in this year, so 29 February is one.
const leap_year = 2000

pub data DayOfYear { month: time.Month, day: time.Day }
  where day <= time.days_in_month(leap_year, month)

// Reads "05-01".
fn DayOfYear.read(text: Str) -> DayOfYear? {
  date = try Date.read("{leap_year}-{text}")
  DayOfYear { month: date.month, day: date.day }
}

// Both ends are in leaf. If `last` comes before `first`, the leaves last over New Year.
pub data Leaves { first: DayOfYear, last: DayOfYear }

// Reads "05-01..10-31".
pub fn Leaves.read(text: Str) -> Leaves? {
  (from, to) = text.cut_text("..")
  Leaves { first: try DayOfYear.read(from), last: try DayOfYear.read(try to) }
}

// How far on a day is from `start`, going round a calendar that has room for 31 in every month.
spec fn steps_from(start: DayOfYear, month: Int, day: Int) -> Int {
  (31 * (month - start.month) + day - start.day).floor_mod(12 * 31)
}

pub fn Leaves.are_out(self, date: Date) -> Bool {
  // In any year, going on from the first day meets the date before it passes the last.
  claim result
    == (steps_from(@first, date.month, date.day) <= steps_from(@first, @last.month, @last.day))

  first = (@first.month, @first.day)
  last = (@last.month, @last.day)
  today = (date.month, date.day)
  if first <= last { first <= today <= last } else { first <= today or today <= last }
}
