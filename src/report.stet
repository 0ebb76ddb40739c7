// The text that the command prints.
import printf
import time
import ./clock { time_text }
import ./plan { Plan }
import ./sun { Sample }
import ./sun_map { SunMap }

// From the start of one minute to the end of another.
fn span_text(first: clock.Minute, last: clock.Minute) -> Text {
  "{time_text(first)} to {time_text(last + 1)}"
}

pub fn date_and_latitude(playground: Plan) -> Text {
  date = playground.date
  side = if playground.latitude < 0.0 { "south" } else { "north" }
  "{date.day} {time.month_names[date.month - 1]} {date.year}, {playground.latitude.abs()}° {side}"
}

pub fn heading(playground: Plan) -> Text {
  "{printf.replace_control_chars(playground.title)}, {date_and_latitude(playground)}\n"
}

pub fn daylight(samples: [Sample]) -> Text {
  [first, ..] = samples else return "The sun doesn't rise on this day.\n"
  span = if samples.size == clock.minutes_per_day {
    "all day"
  } else {
    "from {span_text(first.minute, samples[samples.size - 1].minute)}"
  }

  highest = samples[samples.size / 2].sun.elevation()
  "The sun is up {span} ({samples.size} minutes), and reaches {highest.to_fixed(0)}°.\n"
}

pub fn sunniest_ground(day: SunMap) -> Text {
  cell = day.sunny.find_max_by(minutes => minutes) else panic("a grid has at least one cell")
  "The sunniest ground has {day.sunny[cell]} minutes of sun and {day.shaded[cell]} of shade.\n"
}
