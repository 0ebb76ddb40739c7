// The text that the command prints.
import printf
import time
import ./advice { Advice, NoAdvice }
import ./cell_size
import ./clock { time_text }
import ./measure { Rect, metres_text }
import ./plan { Plan }
import ./season { Season }
import ./shares { Shares }
import ./sun { Sample }
import ./sun_map { SunMap }

// From the start of one minute to the end of another.
fn span_text(first: clock.Minute, last: clock.Minute) -> Text {
  "{time_text(first)} to {time_text(last + 1)}"
}

fn date_text(date: time.Date) -> Text {
  "{date.day} {time.month_names[date.month - 1]} {date.year}"
}

pub fn date_and_latitude(playground: Plan) -> Text {
  side = if playground.latitude < 0.0 { "south" } else { "north" }
  "{date_text(playground.date)}, {playground.latitude.abs()}° {side}"
}

fn heading(playground: Plan) -> Text {
  "{printf.replace_control_chars(playground.title)}, {date_and_latitude(playground)}\n"
}

pub fn daylight(samples: [Sample]) -> Text {
  [first, ..] = samples else return "The sun doesn't rise on this day.\n"
  span = if samples.size == clock.minutes_per_day {
    "all day"
  } else {
    "from {span_text(first.minute, samples[samples.size - 1].minute)}"
  }

  highest = samples[samples.size / 2].sun.elevation()
  "The sun is up {span} ({samples.size.with_commas()} minutes), and reaches {highest.to_fixed(0)}°.\n"
}

fn sunniest_ground(day: SunMap) -> Text {
  best = day.sunny.find_max_by(minutes => minutes) else panic("a grid has a cell")
  (sunny, shaded) = (Int(day.sunny[best]).with_commas(), Int(day.shaded[best]).with_commas())
  "The sunniest ground has {sunny} minutes of sun and {shaded} of shade.\n"
}

fn percentage(answer: Advice, shade: Int, daylight: Size) -> Text {
  thousandths = answer.thousandths(shade, daylight)
  if thousandths == 0 and shade > 0 { return "under 0.1%" }
  "{thousandths / 10}.{thousandths % 10}".without_trailing_zeros() + "%"
}

pub fn share_text(answer: Advice, shade: Int) -> Text { percentage(answer, shade, answer.daylight) }

pub fn least_text(answer: Advice, spot: Size) -> Text {
  day = answer.least(spot)
  "Least on {date_text(day.date)}: {percentage(answer, day.shade[spot], day.daylight)}"
}

fn months_text(answer: Advice, months: [Shares], spot: Size) -> Text {
  parts = months.map(month => {
    share = percentage(answer, month.shade[spot], month.daylight)
    "{time.month_names[month.date.month - 1]} {share}"
  })

  "By month: {parts.join(", ")}"
}

pub fn place_text(place: Rect) -> Text {
  x_range = "{metres_text(place.left)} to {metres_text(place.right())}"
  "x {x_range}, y {metres_text(place.bottom)} to {metres_text(place.top())}"
}

pub fn question_text(question: advice.Question) -> Text {
  size = "{metres_text(question.size.width)} × {metres_text(question.size.depth)} m"
  hours = "{time_text(question.hours.start)} to {time_text(question.hours.end)}"
  "Shadiest spots for {size}, from {hours}"
}

pub fn season_text(judged: Season) -> Text {
  span = "{date_text(judged.span.first)} to {date_text(judged.span.last)}"
  "Season: {span}, on {judged.dates().size.with_noun("date")}."
}

const low_warning = "Shade is measured on the ground."
  + " Behind anything under 2 m high, a seated child may get much less."

fn rough_warning(cell: measure.Length) -> Text {
  "These shares are rough: the bench is under {cell_size.enough_across} cells"
    + " of {metres_text(cell)} m across. A smaller --cell gives finer ones."
}

// The last lines of the ranking, and of the picture's list.
pub fn warnings(answer: Advice) -> List<Text> {
  var lines = List<Text>()
  if answer.names_something_low() { lines.push(low_warning) }
  if answer.is_rough() { lines.push(rough_warning(answer.cell)) }
  lines
}

fn ranking(answer: Advice) -> Text {
  claim if answer.is_rough() { result.ends_with("{rough_warning(answer.cell)}\n") }

  // No spot is credited to something under 2 m high without the warning.
  claim every suggestion in answer.suggestions {
    if any provider in suggestion.providers { provider.height < 2000 } {
      if answer.is_rough() {
        result.ends_with("{low_warning}\n{rough_warning(answer.cell)}\n")
      } else {
        result.ends_with("{low_warning}\n")
      }
    }
  }

  var text = "\n{question_text(answer.question)} ({answer.daylight.with_noun("minute", "minutes")} of daylight):\n"
  if answer.question.season is some(judged) { text.add("{season_text(judged)}\n") }
  months = shares.by_month(answer.by_date)
  for at, suggestion in answer.suggestions {
    spot = suggestion.spot
    text.add("{at + 1}. {share_text(answer, spot.shade)} shade at {place_text(spot.place)}\n")
    if answer.question.season is not none {
      text.add("   {least_text(answer, at)}\n   {months_text(answer, months, at)}\n")
    }

    for provider in suggestion.providers {
      name = printf.replace_control_chars(provider.name.text())
      span = span_text(provider.first, provider.last)
      text.add("     {name}: {share_text(answer, provider.shade)}, within {span}\n")
    }
  }

  for warning in warnings(answer) { text.add("{warning}\n") }
  text
}

// The whole report.
pub fn summary(playground: Plan, samples: [Sample], day: SunMap, answer: Advice?) -> Text {
  opening = heading(playground) + daylight(samples) + sunniest_ground(day)
  if answer is some(found) { opening + ranking(found) } else { opening }
}

pub fn no_advice_text(reason: NoAdvice) -> Text {
  match reason {
    :dark => "the sun is down for all of those hours"
    :too_narrow => "the bench is too narrow to cover the middle of a cell. Use a smaller --cell"
    :no_room => "there's no room for a bench of that size"
    :no_room_at_corners(cell) => "there's no room for a bench of that size"
      + " at the corners of {metres_text(cell)} m cells. A smaller --cell may find some"
  }
}
