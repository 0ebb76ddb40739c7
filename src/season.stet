// The dates that a season is judged on.
import time { Date }

const most_days = 366

// Both ends count among its days.
pub data Span { first: Date, last: Date } where 0 <= time.days_between(first, last) < most_days

pub fn Span.days(self) -> Int { time.days_between(@first, @last) + 1 }

pub Span is Shown {
  fn text(self) -> Text { "{@first}..{@last}" }
}

pub Span is FromText {
  misfit = "must be two dates in order that span at most 366 days, such as 2027-05-01..2027-09-15"
  fn read(text: Str) -> Span? {
    (from, to) = text.cut_text("..")
    (first, last) = (try Date.read(from), try Date.read(try to))
    if 0 <= time.days_between(first, last) < most_days { Span { first, last } } else { none }
  }
}

// The days from one judged date to the next.
pub type Step = Int where it >= 1

pub data Season { span: Span, step: Step }

pub fn Season.dates(self) -> List<Date> {
  spec length = time.days_between(@span.first, @span.last)

  // They take every step that falls short of the last date, and end with that.
  claim result.size >= 1 and result[result.size - 1] == @span.last
  claim (result.size - 2) * @step < length <= (result.size - 1) * @step
  claim every at in 0..result.size - 1 { time.days_between(@span.first, result[at]) == at * @step }

  steps = (@span.days() - 1).ceil_div(@step)
  List.filled_by(steps, at => Date.from_day_number(@span.first.day_number() + at * @step))
    + [@span.last]
}
