// The report's first lines, on the day as a whole.
import random
import server/scenarios { CommandResult }
import /src/measure { Extent }
import /src/model
import /src/model_report
import /src/picture/viewer
import /src/plan { Plan }
import /src/sun
import ./plans { equator, yard, yard_summary }
import ./running { picture_of, run_plan }

with scenarios

test "it sums up the day" {
  expect run_plan(yard) == CommandResult { stdout: yard_summary }
}

test "the headings give a southern latitude, the midnight sun and the bench's size" {
  text = "title Base\nlatitude -77.8\ndate 2027-12-21\nground 2x1"
  expect run_plan(text, "--bench 2x0.9 --hours 23:59-24").stdout == """
    Base, 21 December 2027, 77.8° south
    The sun is up all day (1,440 minutes), and reaches 36°.
    The sunniest ground has 1,440 minutes of sun and 0 of shade.

    Shadiest spots for 2 × 0.9 m, from 23:59 to 24:00 (1 minute of daylight):
    1. 0% shade at x 0 to 2, y 0 to 0.9

    """
}

test "a yard that's nowhere sunny all day has its sunniest ground's shade" {
  text = """
    latitude 51.5
    date 2027-06-21
    ground 4x3
    wall Wall: from -3,-0.5 to 7,-0.5 height 4
    tree Ash: at 6,2 radius 2 height 7
    """
  expect run_plan(text) == CommandResult {
    stdout: """
      Shadows across the playground, 21 June 2027, 51.5° north
      The sun is up from 03:48 to 20:12 (984 minutes), and reaches 62°.
      The sunniest ground has 943 minutes of sun and 41 of shade.

      """,
  }
}

// One more row or column would have its middles 4.125 m out.
test "the sunniest ground isn't beyond the ground's edge" {
  size = each("4.1x4", "4x4.1")
  text = "latitude 50\ndate 2027-06-21\nground {size}\nbuilding Hall: at 0,0 size {size} height 5"
  expect run_plan(text).stdout.ends_with("has 0 minutes of sun and 968 of shade.\n")
}

test "the sunniest ground is the one that rays find" {
  var rng = random.new(each(0..20))
  playground = Plan { ..model.random_plan(edit rng), ground: Extent { width: 4300, depth: 3700 } }
  samples = sun.daylight(playground.latitude, playground.date, playground.noon)
  var least = samples.size
  for x in 500..4300 by 1000 {
    for y in 500..3700 by 1000 {
      least = min(least, model.shaded_minutes(playground, samples, x, y))
    }
  }

  text = model_report.plan_text(playground)
  (sunny, shaded) = ((samples.size - least).with_commas(), least.with_commas())
  expect run_plan(text, "--cell 1").stdout
    .ends_with("has {sunny} minutes of sun and {shaded} of shade.\n")
}

test "every count of minutes has its comma, in the report and in the picture" {
  indoors = "latitude 65.5\ndate 2027-06-21\nground 2x2\nbuilding Hall: at 0,0 size 2x2 height 5"
  texts = viewer.parse(picture_of(indoors)).scene(none).texts()
  daylight = "The sun is up from 01:12 to 22:48 (1,296 minutes), and reaches 48°."
  expect texts.has(daylight) and texts.join("|").contains("|960|1,080|1,200|")
  expect run_plan(indoors).stdout
    .ends_with("{daylight}\nThe sunniest ground has 0 minutes of sun and 1,296 of shade.\n")
}

test "a title or a name can't send control characters to the terminal" {
  text = equator.replace("Equator", "\u{1b}[2J").replace("Shed", "\u{1b}[2J")
  printed = run_plan(text, "--cell 1 --bench 1x1 --hours 12-14").stdout
  expect printed.count("[2J") == 2 and not printed.contains("\u{1b}")
}
