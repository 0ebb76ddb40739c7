// Lays out the animated SVG.
import markup
import /src/advice { Advice }
import /src/grid { Grid }
import /src/plan { Plan }
import /src/report
import /src/sun { Sample }
import ./dial
import ./heat_map
import ./label
import ./layout { edge, page_width, panels_top, second_column }
import ./moving_shadows
import ./spots
import ./text_width
import ./timeline { Timeline }
import ./view { View, panel_width }

const style: Html = embed "style.html"

fn moved(x: F64, y: F64, contents: Html) -> Html {
  "<g transform='translate({x} {y})'>{contents}</g>"
}

// A nested `svg` would clip too, but browsers give each of those its own animation clock.
fn captioned(caption: Str, left: F64, contents: Html) -> Html {
  """
    <text class='caption' x='{left}' y='{panels_top - 10.0}'>{caption}</text>
    <g transform='translate({left} {panels_top})' clip-path='url(#panel)'>
    <rect width='100%' height='100%' fill='#ece8dc'/>{contents}</g>
    """
}

fn shadows_panel(playground: Plan, panel: View, day: Timeline?) -> Html {
  shadows: Html = if day is some(frames) {
    moving_shadows.draw(playground, panel, frames)
  } else {
    "<rect class='shadows' width='100%' height='100%'/>"
  }

  labels = playground.obstacles.map(obstacle => label.draw(obstacle, playground.date, panel))
  """
    {panel.ground_polygon("grass")}{shadows}{panel.obstacles(playground)}
    {labels}{panel.rulers()}{view.compass(playground.north)}
    """
}

fn map_panel(
  playground: Plan,
  cells: Grid,
  samples: [Sample],
  panel: View,
  day: Timeline?,
) -> Html {
  map: Html = if day is some(frames) {
    heat_map.draw(playground, cells, samples, panel, frames)
  } else {
    ""
  }

  "{panel.ground_polygon("sunless")}{map}<g class='on-map'>{panel.obstacles(playground)}</g>{panel.rulers()}"
}

fn heading(playground: Plan, samples: [Sample]) -> Html {
  // A long title is made smaller, to stay clear of the clock.
  bold_width = 1.15 * text_width.typical(playground.title)
  title_size = (panel_width / bold_width).to_int_clamped(0, 28)
  """
    <text class='title' x='{edge}' y='50' font-size='{title_size}'>{playground.title}</text>
    <text class='quiet' x='{edge}' y='76'>{report.date_and_latitude(playground)}</text>
    <text class='quiet' x='{edge}' y='97'>{report.daylight(samples).trim_end()}</text>
    """
}

pub fn draw(playground: Plan, cells: Grid, samples: [Sample], answer: Advice?) -> Text {
  panel = View.of(playground.ground)
  day = Timeline.of(samples)
  legend_top = panels_top + panel.height() + 10.0
  var parts: List<Html> = [heading(playground, samples)], markers: Html = ""
  var height = legend_top + 30.0 + edge
  if day is some(frames) {
    parts.push(moved(second_column, 16.0, dial.draw(frames, answer?.question.hours)))
    parts.push(moved(second_column, legend_top, heat_map.legend(samples.size)))
  }

  if answer is some(found) {
    markers = spots.markers(found, panel)
    parts.push(moved(edge, height, spots.list(found)))
    height += spots.list_height(found)
  }

  shadows = shadows_panel(playground, panel, day)
  map = map_panel(playground, cells, samples, panel, day)
  page: Html = """
    <svg xmlns='http://www.w3.org/2000/svg' viewBox='0 0 {page_width} {height}'>
    <title>{playground.title}</title>{style}<rect width='100%' height='100%' fill='#fbf9f3'/>
    <clipPath id='panel'><rect width='{panel_width}' height='{panel.height()}'/></clipPath>
    {parts}
    {captioned("Shadows", edge, "{shadows}{markers}")}
    {captioned("Minutes of sun since the day began", second_column, "{map}{markers}")}
    </svg>

    """

  page.xml()
}
