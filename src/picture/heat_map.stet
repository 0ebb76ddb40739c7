// Draws the map of sunny minutes as it fills in. It's a stack of snapshots, each of which fades in
// over the one before.
import markup
import /src/grid { Grid }
import /src/measure { Extent }
import /src/plan { Plan }
import /src/sun { Sample }
import /src/sun_map { SunMap }
import /src/vector { Vector }
import ./contour { Field }
import ./timeline { Timeline, numbers_text }
import ./view { View, px }

// From no sun to sun all day. Each is lighter than the last, so the map can be read in grey.
const palette: [[u8; 3]; 6] = [
  [30, 36, 84],
  [62, 72, 150],
  [150, 88, 162],
  [235, 126, 104],
  [252, 196, 88],
  [255, 247, 196],
]

fn colour(minutes: Int, daylight: Int) -> Text {
  position = min(1.0, F64(minutes) / F64(daylight)) * F64(palette.size - 1)
  index = position.to_int_clamped(0, palette.size - 2)
  channels = [0, 1, 2].map(channel => {
    (from, to) = (F64(palette[index][channel]), F64(palette[index + 1][channel]))
    (from + (to - from) * (position - F64(index))).round().to_int_clamped(0, 255).hex(2)
  })

  "#{channels.join("")}"
}

// The minutes between snapshots, and between colours. It's whole frames, and makes at most 36.
fn band_minutes(daylight: Int) -> Int { daylight.ceil_div(36).round_up(timeline.minutes_per_frame) }

// A panel can't show many more cells than this across, so a finer grid is drawn from every nth.
const most_drawn = 300

fn stride(cells: Grid) -> Int { max(cells.columns, cells.rows).ceil_div(most_drawn) }

// It covers all the ground. Any that's beyond the last row or column has the minutes of that one.
fn sunny_field(map: SunMap, cells: Grid, ground: Extent) -> Field {
  step = stride(cells)
  spacing = step * cells.cell
  (columns, rows) = (ground.width.ceil_div(spacing), ground.depth.ceil_div(spacing))
  values = List.filled_by(columns * rows, at => {
    column = min(at % columns * step + step / 2, cells.columns - 1)
    row = min(at / columns * step + step / 2, cells.rows - 1)
    F64(map.sunny[row * cells.columns + column])
  })

  Field { columns, rows, values }
}

fn path_data(field: Field, level: F64, cells: Grid, panel: View) -> Text {
  spacing = F64(stride(cells) * cells.cell)
  var path = ""
  for outline in field.outlines(level) {
    points = outline.map(point => point.plus(Vector { x: 0.5, y: 0.5 }).times(spacing))
    path.add("M{numbers_text(panel.coordinates(contour.simplified(points, 0.4 / panel.scale)))}Z")
  }

  path
}

// Each cell takes the colour of the nearest multiple of a band.
fn snapshot(map: SunMap, cells: Grid, panel: View, day: Timeline) -> List<Html> {
  field = sunny_field(map, cells, panel.ground)
  band = band_minutes(day.daylight)
  var shapes: List<Html> = [panel.ground_polygon("sunless")]
  for minutes in band..=Int(map.daylight) + band / 2 by band {
    path = path_data(field, F64(minutes - band / 2) - 0.5, cells, panel)
    if not path.is_empty() {
      shapes.push("<path fill='{colour(minutes, day.daylight)}' d='{path}'/>\n")
    }
  }

  shapes
}

// A snapshot fades in while its minutes pass, and is hidden once the next has covered it.
fn opacity(elapsed: Int, start: Int, end: Int, band: Int) -> F64 {
  if elapsed > end + band { 0.0 } else { (F64(elapsed - start) / F64(end - start)).clamp(0.0, 1.0) }
}

// A viewer that can't animate shows the whole day's map.
pub fn draw(playground: Plan, cells: Grid, samples: [Sample], panel: View, day: Timeline) -> Html {
  band = band_minutes(day.daylight)
  var map = SunMap.new(cells.size()), layers = List<Html>()
  for minutes in samples.chunks(band) {
    start = Int(map.daylight)
    map.add(playground, cells, minutes)
    end = Int(map.daylight)
    opacities: List<List<F64>> = day.frames.map(frame => [opacity(frame.elapsed, start, end, band)])
    layers.push("""
      <g opacity='{if end == day.daylight { 1 } else { 0 }}'>{day.animate("opacity", opacities)}
      {snapshot(map, cells, panel, day)}</g>
      """)
  }

  """
    <clipPath id='ground'>{panel.ground_polygon("sunless")}</clipPath>
    <g clip-path='url(#ground)' fill-rule='evenodd'>{layers}</g>
    """
}

// It's as wide as a panel.
pub fn legend(daylight: Int) -> Html {
  (left, width) = (30.0, view.panel_width - 60.0)
  last = palette.size - 1
  stops: List<Html> = List.filled_by(
    palette.size,
    at => "<stop offset='{F64(at) / F64(last)}' stop-color='{colour(at, last)}'/>",
  )
  var marks = List<Html>()
  for minutes in 0..=daylight by if daylight > 600 {
    120
  } else if daylight > 120 {
    60
  } else {
    10
  } {
    x = px(left + width * F64(minutes) / F64(daylight))
    marks.push("""
      <line x1='{x}' x2='{x}' y1='12' y2='16' stroke='#666c7a'/>
      <text class='ruler' x='{x}' y='28' text-anchor='middle'>{minutes.with_commas()}</text>
      """)
  }

  """
    <linearGradient id='ramp'>{stops}</linearGradient>
    <rect x='{left}' width='{width}' height='12' fill='url(#ramp)' stroke='#c9c4b4'/>{marks}
    """
}
