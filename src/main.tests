// These tests run the real main on a simulated machine.
import server/scenarios { CommandResult, run_command, write_file }

const yard = """
  title Yard
  latitude 51.5
  date 2027-06-21
  ground 12x10
  building Hall: at 0,0 size 6x3 height 6
  tree Oak: at 9,5 radius 2.5 height 7
  """

fn with_yard(scene: fn()) {
  scenarios.run(main, autostart: false, files: [("yard", yard)], scene)
}

fn refused(message: Str) -> CommandResult {
  CommandResult { exit_code: 2, stderr: "shadows: {message}\n" }
}

const yard_summary = """
  Yard, 21 June 2027, 51.5° north
  The sun is up from 03:48 to 20:12 (984 minutes), and reaches 62°.
  The sunniest ground has 984 minutes of sun and 0 of shade.

  """

test "it sums up the day" with scenarios {
  with_yard(() => {
    expect run_command("yard") == CommandResult { stdout: yard_summary }
  })
}

test "a plan that's missing or wrong is refused" with scenarios {
  with_yard(() => {
    expect run_command("park") == refused("\"park\": no such file or folder")
    write_file("park", "{yard}\nground 1x1")
    expect run_command("park") == refused("park: line 7: ground is given twice")
  })
}

test "a cell size that can't be used is refused" with scenarios {
  with_yard(() => {
    expect run_command("yard --cell 0").exit_code == 2
    expect run_command("yard --cell 0.001")
      == refused("the ground has over 4,000,000 cells. Use a larger --cell")
  })
}
