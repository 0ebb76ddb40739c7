// The warnings about rough shares and about low things, in the report and in the picture.
import random
import server/scenarios { CommandResult }
import /src/measure { Extent }
import /src/model_report { low_warning, metres, rough_warning }
import /src/picture/reading
import /src/picture/viewer
import ./plans { equator, fenced, fenced_report, yard_summary }
import ./running { picture_of, run_and_save, run_plan }
import ./searches { arguments_for, random_search, random_season_search }

with scenarios

// The picture's list ends with just these warnings, each whole, on the page and on a row of its
// own.
pub fn expect_warnings(svg: Str, warnings: [Text]) {
  picture = viewer.parse(svg)
  (page, shapes) = (reading.page_of(picture), picture.scene(none).shapes)
  shown = shapes.filter(shape => shape.text == low_warning or shape.text.contains("rough"))
  expect shown.map(shape => shape.text) == warnings

  texts = shapes.filter(shape => shape.tag == "text" and shape.clips.is_empty())
  rows = texts.sorted_by(shape => shape.point().y)
  expect rows.last_items(warnings.size).map(row => row.text) == warnings
  for at in rows.size - warnings.size..rows.size {
    start = rows[at].point()
    expect rows[at - 1].point().y + 20.0 <= start.y and start.y + 14.0 <= page.height
    expect start.x + reading.text_width(rows[at].text, 14.0, is_bold: true) <= page.width
  }
}

test "a --cell that's too coarse for the bench is obeyed, with a warning" {
  report = fenced_report("1.8 × 0.6", "100%", "x 1 to 2.8, y 0 to 0.6")
  expect run_plan(fenced, "--bench 1.8x0.6 --hours 11-14 --spots 1 --cell 0.25")
    == CommandResult { stdout: "{report}{rough_warning(250)}\n" }
}

test "the report and the picture warn just if the bench is under 10 cells across" (seed: u32) {
  var rng = random.new(seed)
  for is_given in [true, false] {
    cell = if is_given { 1 + rng.below(400) } else { 50 }
    for side in [10 * cell - 1, 10 * cell, cell + rng.below(18 * cell)] {
      longer = side + rng.below(10 * cell)
      size = if rng.below(2) == 0 {
        Extent { width: side, depth: longer }
      } else {
        Extent { width: longer, depth: side }
      }

      option = if is_given { "--cell {metres(cell)}" } else { "" }
      warnings: List<Text> = if side < 10 * cell { [rough_warning(cell)] } else { [] }
      text = "latitude 66\ndate 2027-12-21\nground {size}"
      saved = run_and_save(text, "--bench {size} --hours 11-13 {option}")
      printed = saved.outcome.stdout.lines()
      expect printed[5].starts_with("1. 0% shade") and printed[6..].join("|") == warnings.join("|")

      expect_warnings(saved.svg(), warnings)
    }
  }
}

test "shade from a low fence comes with a warning, in the report and in the picture" {
  text = fenced.replace("latitude 40", "latitude 51.5").replace("1.8", "1.3")
  saved = run_and_save(text, "--bench 1.8x0.6 --hours 11-13 --spots 1")
  expect saved.outcome == CommandResult {
    stdout: """
      {yard_summary}
      Shadiest spots for 1.8 × 0.6 m, from 11:00 to 13:00 (120 minutes of daylight):
      1. 100% shade at x 1.1 to 2.9, y 0 to 0.6
           Fence: 100%, within 11:00 to 13:00
      {low_warning}

      """,
  }

  expect_warnings(saved.svg(), [low_warning])
}

test "a low hedge at a season's second spot is warned of, before the rough shares" {
  text = """
    title Yard
    latitude 51.5
    date 2027-06-21
    noon 12:00
    north 0
    ground 10x3
    building Hall: at 0,-3 size 3x3 height 6
    wall Hedge: from 6,-0.1 to 10,-0.1 height 0.9 thickness 0.2
    """

  question = "--bench 2x1 --hours 11-13 --spots 2 --cell 0.5"
  expect run_plan(text, "{question} --season 2027-05-01..2027-06-30 --every 30") == CommandResult {
    stdout: """
      {yard_summary}
      Shadiest spots for 2 × 1 m, from 11:00 to 13:00 (360 minutes of daylight):
      Season: 1 May 2027 to 30 June 2027, on 3 dates.
      1. 100% shade at x 0.5 to 2.5, y 0 to 1
         Least on 1 May 2027: 100%
         By month: May 100%, June 100%
           Hall: 100%, within 11:00 to 13:00
      2. 50% shade at x 6 to 8, y 0 to 1
         Least on 1 May 2027: 50%
         By month: May 50%, June 50%
           Hedge: 50%, within 11:00 to 13:00
      {low_warning}
      {rough_warning(500)}

      """,
  }
}

test "there's one warning just if the report names something under 2 m high, of any kind" {
  seed = each(0..16)
  var search = if each(false, true) { random_season_search(seed) } else { random_search(seed) }
  var rng = random.new(u64(3000 + seed))
  search.cell = [50, 800][rng.below(2)]
  for edit obstacle in search.playground.obstacles {
    obstacle.height = [1999, 1 + rng.below(1999), 2000, 2000 + rng.below(8000)][rng.below(4)]
    obstacle.name.written = if obstacle.height < 2000 { "Low" } else { "High" }
  }

  if search.wanted().is_empty() { return }
  text = model_report.plan_text(search.playground)
  saved = run_and_save(text, arguments_for(search))
  lines = saved.outcome.stdout.lines()
  var warnings = List<Text>()
  if lines.any(line => line.starts_with("     Low")) { warnings.push(low_warning) }
  if search.cell == 800 { warnings.push(rough_warning(800)) }
  expect lines.last_items(warnings.size).join("\n") == warnings.join("\n")
  expect not lines[..lines.size - warnings.size].has(low_warning)
  expect_warnings(saved.svg(), warnings)
}

test "the picture warns of something low that its list has no room to name" {
  sheds = ["A", "B"].map(name => "\nbuilding {name}: at 0,-5 size 2x11 height 2")
  kerb = "\nbuilding Kerb: at 0,-5 size 2x11 height 1"
  svg = picture_of(equator + sheds.join("") + kerb, "--cell 1 --bench 1x1 --hours 12-14")
  expect svg.contains(">Shed 53.3%, A 53.3%, B 53.3%, and 1 more<")
  expect_warnings(svg, [low_warning, rough_warning(1000)])
}
