// The text that the command prints.
import ./clock { time_text }
import ./sun { Sample }

// From the start of one minute to the end of another.
fn span_text(first: clock.Minute, last: clock.Minute) -> Text {
  "{time_text(first)} to {time_text(last + 1)}"
}

pub fn daylight(samples: [Sample]) -> Text {
  [first, ..] = samples else return "The sun doesn't rise on this day.\n"
  span = if samples.size == clock.minutes_per_day {
    "all day"
  } else {
    "from {span_text(first.minute, samples[samples.size - 1].minute)}"
  }

  highest = samples[samples.size / 2].sun.elevation()
  "The sun is up {span} ({samples.size} minutes), and reaches {highest.to_fixed(0)}°.\n"
}
