// Draws the suggested spots on the plan, and lists them below it.
import markup
import /src/advice { Advice }
import /src/explanation { Suggestion }
import /src/providers { Provider }
import /src/report
import /src/shadow
import /src/season { Season }
import /src/vector { Vector }
import ./chart
import ./label
import ./layout
import ./text_width
import ./view { View, px }

// In pixels.
const row_height = 30.0
const chart_room = chart.height + 30.0
const bar_width = 160.0
const font_size = 14.0

// These are from the list's left, where the first column starts. A chart has its marks on its left.
const second_column = layout.second_column - layout.edge
const chart_left = second_column + 38.0

// No more fit on a row. The printed report names them all.
const most_named = 3

fn badge(rank: Int, x: F64, y: F64) -> Html {
  """
    <g class='{if rank == 1 { "badge best" } else { "badge" }}' transform='translate({px(x)} {px(y)})'>
    <circle r='9'/><text y='4'>{rank}</text></g>
    """
}

// Each number is just off its spot's top right corner, so that it doesn't hide a small bench.
pub fn markers(answer: Advice, panel: View) -> Html {
  var shapes = List<Html>(), badges = List<Html>()
  for at, suggestion in answer.suggestions {
    outline = shadow.rect_outline(suggestion.spot.place)
    corner = panel.pixel(outline[2])
    shapes.push(panel.polygon("spot", outline))
    badges.push(badge(at + 1, corner.x + 5.0, corner.y - 5.0))
  }

  "{shapes}{badges.reversed()}"
}

// Names the first `count`, and counts the rest.
fn naming(all: [Provider], count: Size, answer: Advice) -> Text {
  var parts = all[..count].map(provider => {
    "{label.shortened(provider.name)} {report.share_text(answer, provider.shade)}"
  })

  if all.size > count { parts.push("and {all.size - count} more") }
  parts.join(", ")
}

fn providers_text(suggestion: Suggestion, answer: Advice) -> Text {
  all = suggestion.providers
  if all.is_empty() { return "Nothing shades it" }
  for count in reverse 2..=min(all.size, most_named) {
    text = naming(all, count, answer)
    if text_width.typical(text) * font_size <= view.panel_width { return text }
  }

  naming(all, 1, answer)
}

// The caption and each spot have a row. A season has one too, and gives each spot room for a chart.
fn row_y(spots_above: Size, answer: Advice) -> F64 {
  if answer.question.season is none { return row_height * F64(1 + spots_above) }
  2.0 * row_height + (row_height + chart_room) * F64(spots_above)
}

// Each warning has a row, after the spots.
pub fn list_height(answer: Advice) -> F64 {
  row_y(answer.suggestions.size, answer) + row_height * F64(report.warnings(answer).size)
}

fn season_row(answer: Advice, judged: Season) -> Html {
  gaps = if answer.by_date.any(day => day.is_dark()) { ", with a gap where it's dark" } else { "" }

  """
    <text y='24'>{report.season_text(judged)}</text>
    <text class='quiet' x='{second_column}' y='24'>Each chart has the spot's share of shade by date{gaps}.</text>
    """
}

// What goes below a spot's row, if there's a season.
fn through_season(spot: Size, answer: Advice) -> Html {
  judged = answer.question.season else return ""
  """
    {chart.ring(Vector { x: 184.0, y: 21.0 })}<text x='202' y='26'>{report.least_text(answer, spot)}</text>
    <g transform='translate({chart_left} 14)'>{chart.draw(spot, answer, judged.span)}</g>
    """
}

pub fn list(answer: Advice) -> Html {
  var rows = List<Html>()
  if answer.question.season is some(judged) { rows.push(season_row(answer, judged)) }
  for at, suggestion in answer.suggestions {
    spot = suggestion.spot
    filled = bar_width * F64(answer.thousandths(spot.shade, answer.daylight)) / 1000.0
    rows.push("""
      <g transform='translate(0 {row_y(at, answer)})'>{badge(at + 1, 10.0, -5.0)}
      <rect x='30' y='-12' width='{bar_width}' height='14' fill='#fcc458'/>
      <rect x='30' y='-12' width='{px(filled)}' height='14' fill='#3e4896'/>
      <text x='202' font-weight='700'>{report.share_text(answer, spot.shade)} shade</text>
      <text class='quiet' x='320'>{report.place_text(spot.place)}</text>
      <text x='{second_column}'>{providers_text(suggestion, answer)}</text>{through_season(at, answer)}</g>
      """)
  }

  for at, warning in report.warnings(answer) {
    y = row_y(answer.suggestions.size, answer) + row_height * F64(at)
    rows.push("<text y='{y}' font-weight='700'>{warning}</text>")
  }

  "<text class='caption'>{report.question_text(answer.question)}</text>{rows}"
}
