// These tests run the real main on a simulated machine.
import server/scenarios { CommandResult, read_file, run_command, write_file }

const yard = """
  title Yard
  latitude 51.5
  date 2027-06-21
  ground 12x10
  building Hall: at 0,0 size 6x3 height 6
  tree Oak: at 9,5 radius 2.5 height 7
  """

fn with_yard(scene: fn()) {
  scenarios.run(main, autostart: false, files: [("yard", yard)], scene)
}

fn refused(message: Str) -> CommandResult {
  CommandResult { exit_code: 2, stderr: "shadows: {message}\n" }
}

const yard_summary = """
  Yard, 21 June 2027, 51.5° north
  The sun is up from 03:48 to 20:12 (984 minutes), and reaches 62°.
  The sunniest ground has 984 minutes of sun and 0 of shade.

  """

test "it sums up the day" with scenarios {
  with_yard(() => {
    expect run_command("yard") == CommandResult { stdout: yard_summary }
  })
}

test "a plan that's missing or wrong is refused" with scenarios {
  with_yard(() => {
    expect run_command("park") == refused("\"park\": no such file or folder")
    write_file("park", "{yard}\nground 1x1")
    expect run_command("park") == refused("park: line 7: ground is given twice")
  })
}

test "a cell size that can't be used is refused" with scenarios {
  with_yard(() => {
    expect run_command("yard --cell 0").exit_code == 2
    expect run_command("yard --cell 0.001")
      == refused("the ground has over 4,000,000 cells. Use a larger --cell")
  })
}

// At the equator on an equinox, the afternoon sun sinks due west by a degree every 4 minutes. The
// cell beside the shed has its middle 0.5 m out, which a 2 m wall shades from atan(0.25) = 14.04
// degrees on. That's from 12:56, or 64 of the 120 minutes.
const equator = """
  title Equator
  latitude 0
  date 2027-03-20
  ground 4x1
  building Shed: at 0,-5 size 2x11 height 2
  """

fn ranking_for(plan_text: Str, arguments: Str) -> Text {
  write_file("plan", plan_text)
  run_command("plan {arguments}").stdout.cut_text("\n\n").1 else panic("there's a ranking")
}

test "a ranking that can be worked out by hand" with scenarios {
  with_yard(() => {
    expect ranking_for(equator, "--cell 1 --bench 1x1 --hours 12-14 --apart 0") == """
      Shadiest spots for 1 × 1 m, from 12:00 to 14:00 (120 minutes of daylight):
      1. 53.3% shade at x 2 to 3, y 0 to 1
           Shed: 53.3%, within 12:56 to 14:00
      2. 0% shade at x 3 to 4, y 0 to 1

      """
  })
}

test "a second shadow in the same place adds no shade, and hours are by the clock" with scenarios {
  with_yard(() => {
    twice = "{equator}\nnoon 13:00\nwall Fence: from 1.9,-5 to 1.9,6 height 2"
    expect ranking_for(twice, "--cell 1 --bench 1x1 --hours 13-15 --spots 1") == """
      Shadiest spots for 1 × 1 m, from 13:00 to 15:00 (120 minutes of daylight):
      1. 53.3% shade at x 2 to 3, y 0 to 1
           Shed: 53.3%, within 13:56 to 15:00
           Fence: 53.3%, within 13:56 to 15:00

      """
  })
}

test "night isn't counted as shade" with scenarios {
  with_yard(() => {
    expect ranking_for(equator, "--cell 1 --bench 1x1 --hours 0-7")
      .ends_with("(60 minutes of daylight):\n1. 0% shade at x 2 to 3, y 0 to 1\n")
  })
}

test "a question with no answer ends with 1" with scenarios {
  with_yard(() => {
    expect run_command("yard --bench 2x1 --hours 22-24")
      == CommandResult { exit_code: 1, stderr: "shadows: the sun is down for all of those hours\n" }
    expect run_command("yard --bench 2x0.5 --hours 11-15 --cell 1") == CommandResult {
      exit_code: 1,
      stderr: "shadows: the bench is too narrow to cover the middle of a cell. Use a smaller --cell\n",
    }

    expect run_command("yard --bench 9x9 --hours 11-15") == CommandResult {
      exit_code: 1,
      stderr: "shadows: there's no room for a bench of that size\n",
    }
  })
}

test "a question that's incomplete or malformed is refused" with scenarios {
  with_yard(() => {
    expect run_command("yard --bench 2x1")
      == refused("--bench and --hours go together (see --help)")
    for wrong in ["--hours 15-11", "--bench 2", "--spots 0", "--apart -1"] {
      expect run_command("yard --bench 2x1 --hours 11-15 {wrong}").exit_code == 2
    }
  })
}

fn picture_of(plan_text: Str, arguments: Str = "") -> Text {
  write_file("plan", plan_text)
  expect run_command("plan -o day.svg {arguments}").exit_code == 0
  read_file("day.svg") else panic("it was saved")
}

test "the picture is an animated SVG, in which names are only text" with scenarios {
  with_yard(() => {
    svg = picture_of(yard.replace("Oak", "<b>Oak & ash"))
    expect svg.starts_with("<svg xmlns=") and svg.ends_with("</svg>\n")
    expect svg.contains(">&lt;b&gt;Oak &amp; ash</text>")

    // There's one for each of the hall's four faces, and one for the trunk.
    expect svg.count("<animate attributeName='points'") == 5
  })
}

test "a day with no sunrise is a still picture" with scenarios {
  with_yard(() => {
    svg = picture_of(yard.replace("51.5", "-80"))
    expect svg.contains("rise on this day") and not svg.contains("<animate")
  })
}

test "the picture never replaces the plan" with scenarios {
  with_yard(() => {
    expect run_command("yard -o ./yard") == refused("--out would overwrite the plan")
    expect read_file("yard") == yard
    expect run_command("yard -o nowhere/day.svg").exit_code == 3
  })
}

test "the picture marks the best spot on both panels, and says what shades it" with scenarios {
  with_yard(() => {
    svg = picture_of(equator, "--cell 1 --bench 1x1 --hours 12-14")
    expect svg.count("<polygon class='spot' points='295 163 427.5 163 427.5 30.5 295 30.5'/>") == 2
    expect svg.contains(">53.3% shade<") and svg.contains(">Shed 53.3%<")
  })
}

// The bench ends partway through a cell whose middle is inside the building.
test "a building on the side away from the sun isn't said to give shade" with scenarios {
  with_yard(() => {
    terrace = "latitude 50\ndate 2027-03-20\nground 2x1\nbuilding Hall: at 0,0.6 size 2x5 height 5"
    expect ranking_for(terrace, "--bench 2x0.6 --hours 11-13")
      .ends_with("daylight):\n1. 0% shade at x 0 to 2, y 0 to 0.6\n")
  })
}
