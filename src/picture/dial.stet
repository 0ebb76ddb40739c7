// Draws the clock, and beside it the sun's path across the sky.
import markup
import time
import /src/clock { Hours, Time, time_text }
import /src/sun
import ./timeline { Frame, Timeline, numbers_text }
import ./view { px }

// In pixels.
const arc_width = 390.0
const arc_height = 70.0
const line_height = 40.0

// A frame shows the start of its minute, but the last shows the end of the day's last minute.
fn shown_time(frame: Frame, day: Timeline) -> Time {
  if frame.elapsed == day.daylight { frame.sample.minute + 1 } else { frame.sample.minute }
}

// SVG can't animate what a text says, so the times are a column that jumps past a window.
fn digits(day: Timeline) -> Html {
  var times = day.frames.map(frame => shown_time(frame, day))
  times.dedup()
  lines: List<Html> = List.filled_by(
    times.size,
    at => "<text y='{F64(at) * line_height}'>{time_text(times[at])}</text>",
  )
  shifts: List<List<F64>> =
    List.filled_by(day.frames.size, at => [0.0, -F64(min(at, times.size - 1)) * line_height])
  """
    <clipPath id='window'><rect y='-28' width='100' height='36'/></clipPath>
    <g clip-path='url(#window)'><g class='digits' transform='translate({numbers_text(shifts[day.still()])})'>
    {day.jump(shifts)}{lines}</g></g>
    """
}

fn hand(day: Timeline, minutes_per_turn: F64, length: Int, width: Int) -> Html {
  start = day.frames[0].sample.minute
  angles: List<List<F64>> =
    day.frames.map(frame => [F64(start + frame.elapsed) * 360.0 / minutes_per_turn])
  """
    <line class='hand' y2='{-length}' stroke-width='{width}' transform='rotate({numbers_text(angles[day.still()])})'>
    {day.transform("rotate", angles)}</line>
    """
}

fn face(day: Timeline) -> Html {
  ticks: List<Html> = List.filled_by(
    12,
    hour => "<line class='hand' y1='-33' y2='-29' transform='rotate({hour * 30})'/>",
  )
  """
    <circle r='37' fill='#fff' stroke='#2b3140' stroke-width='2'/>{ticks}
    {hand(day, 720.0, 19, 4)}{hand(day, 60.0, 28, 2)}
    """
}

// The horizon is at y = 0, and runs from sunrise to sunset.
fn arc_x(elapsed: Int, day: Timeline) -> F64 { arc_width * F64(elapsed) / F64(day.daylight) }

fn hour_marks(day: Timeline) -> List<Html> {
  every_minutes = if day.daylight > 1080 { 180 } else if day.daylight > 480 { 120 } else { 60 }
  var marks = List<Html>()
  for elapsed in 0..day.daylight {
    minute = day.minute_after(elapsed)
    if minute % every_minutes != 0 { continue }
    x = px(arc_x(elapsed, day))
    marks.push("""
      <line x1='{x}' x2='{x}' y2='4' stroke='#666c7a'/>
      <text class='ruler' x='{x}' y='16' text-anchor='middle'>{time_text(minute)}</text>
      """)
  }

  marks
}

// Underlines the hours that matter. Under the midnight sun they may be at both ends of the day.
fn underline(day: Timeline, hours: Hours) -> Html {
  var path = ""
  minutes = List.filled_by(day.daylight, elapsed => elapsed)
  for stretch in minutes.chunks_by(elapsed => hours.has(day.minute_after(elapsed))) {
    if not hours.has(day.minute_after(stretch[0])) { continue }
    path.add("M{px(arc_x(stretch[0], day))} 0H{px(arc_x(stretch[0] + stretch.size, day))}")
  }

  "<path d='{path}' stroke='#0b7d69' stroke-width='5'/>"
}

fn sun_arc(day: Timeline, hours: Hours?) -> Html {
  wanted: Html = if hours is some(range) { underline(day, range) } else { "" }

  // A low winter sun is drawn lower, and one above 60 degrees is scaled to fit.
  top = max(60.0, day.frames[day.still()].sample.sun.elevation())
  points: List<List<F64>> = day.frames.map(frame => [
    arc_x(frame.elapsed, day),
    -arc_height * frame.sample.sun.elevation() / top,
  ])

  """
    <polygon class='sky' points='0 0 {numbers_text(points.flat_map(point => point))} {arc_width} 0'/>
    {hour_marks(day)}{wanted}
    <circle class='sun' r='8' transform='translate({numbers_text(points[day.still()])})'>
    {day.transform("translate", points)}</circle>
    """
}

// It's as wide as a panel.
pub fn draw(day: Timeline, hours: Hours?) -> Html {
  """
    <g transform='translate(38 52)'>{face(day)}</g>
    <g transform='translate(86 62)'>{digits(day)}</g>
    <g transform='translate(190 82)'>{sun_arc(day, hours)}</g>
    """
}

test "the clock runs from sunrise to sunset, even past midnight" {
  up = sun.Direction { east: 0.0, north: 0.0, up: 1.0 }
  date = time.Date { year: 2027, month: 6, day: 21 }
  samples = List.filled_by(12, at => sun.Sample { date, minute: (1433 + at) % 1440, sun: up })
  day = Timeline.of(samples) else panic("it's day")
  svg = digits(day).into_text()
  expect svg.contains("<text y='0'>23:53</text><text y='40'>23:58</text><text y='80'>00:03</text>")
  expect svg.contains("<text y='120'>00:05</text></g>")
  expect svg.contains("values='0 0;0 -40;0 -80;0 -120;0 -120;")
}

test "hours that the day's ends split are underlined in two parts" {
  up = sun.Direction { east: 0.0, north: 0.0, up: 1.0 }
  date = time.Date { year: 2027, month: 6, day: 21 }
  samples = List.filled_by(1440, at => sun.Sample { date, minute: (144 + at) % 1440, sun: up })
  day = Timeline.of(samples) else panic("it's day")
  expect underline(day, Hours { start: 0, end: 288 }).text().contains("'M0 0H39M351 0H390'")
}
