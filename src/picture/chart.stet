// Draws a small chart of a spot's share through the season.
import markup
import time { Date }
import /src/advice { Advice }
import /src/season { Span }
import /src/shares { Shares }
import /src/vector { Vector }
import ./contour
import ./timeline { numbers_text }
import ./view { px }

// In pixels. The shares' marks are left of the frame, and the months' names below it.
pub const width = 540.0
pub const height = 60.0
const month_name_width = 24.0

// Any more dots would run together.
const most_dotted = 60

// Each of the season's days has an equal part of the width. This is where the date's begins.
fn left_of(date: Date, span: Span, days_later: F64 = 0.0) -> F64 {
  width * (F64(time.days_between(span.first, date)) + days_later) / F64(span.days())
}

fn months(span: Span) -> Html {
  var dividers = "", names = List<Html>()
  for month in span.first.year_month().through(span.last.year_month()) {
    start = left_of(max(month.first_day(), span.first), span)
    end = left_of(min(month.last_day(), span.last), span, days_later: 1.0)
    if start > 0.0 { dividers.add("M{px(start)} 0V{height + 4.0}") }

    // If the season has just a few days of a month, its name hangs over the chart's end.
    overhang = max(0.0, month_name_width - (end - start)) / 2.0
    x = (start + end) / 2.0 + if start > 0.0 { overhang } else { -overhang }
    name = time.month_names[month.month - 1].first_bytes(3)
    names.push("<text x='{px(x)}' y='{height + 15.0}'>{name}</text>")
  }

  """
    <path d='M0 {height / 2.0}H{width}{dividers}' stroke='#d9d4c5'/>
    <g class='ruler' text-anchor='middle'>{names}</g>
    """
}

fn point(day: Shares, spot: Size, answer: Advice, span: Span) -> Vector {
  part = F64(answer.thousandths(day.shade[spot], day.daylight)) / 1000.0
  Vector { x: left_of(day.date, span, days_later: 0.5), y: height * (1.0 - part) }
}

fn dot(at: Vector) -> Html { "<circle cx='{px(at.x)}' cy='{px(at.y)}' r='2.5'/>" }

// The line breaks at dark dates, so a date that's alone always needs its dot.
fn stretch(points: [Vector], is_dotted: Bool) -> Html {
  numbers = contour.simplified(points, 0.1).flat_map(at => [at.x, at.y])
  dots: List<Html> = if is_dotted or points.size == 1 { points.map(dot) } else { [] }
  "<polyline points='{numbers_text(numbers)}' fill='none' stroke='#3e4896' stroke-width='2' stroke-linejoin='round'/>{dots}"
}

// Marks the least, here and beside its text.
pub fn ring(at: Vector) -> Html {
  "<circle class='least' cx='{px(at.x)}' cy='{px(at.y)}' r='4.5' fill='none' stroke='#c8452f' stroke-width='2'/>"
}

pub fn draw(spot: Size, answer: Advice, span: Span) -> Html {
  days = answer.by_date
  var stretches = List<Html>()
  for run in days.chunks_by(day => day.is_dark()) {
    if run[0].is_dark() { continue }
    points = run.map(day => point(day, spot, answer, span))
    stretches.push(stretch(points, days.size <= most_dotted))
  }

  least = point(answer.least(spot), spot, answer, span)
  """
    <g class='chart'><rect width='{width}' height='{height}' fill='#fff' stroke='#c9c4b4'/>{months(span)}
    <g class='ruler' text-anchor='end'><text x='-7' y='4'>100%</text><text x='-7' y='{height + 3.0}'>0%</text></g>
    <g fill='#3e4896'>{stretches}</g>{ring(least)}</g>
    """
}
