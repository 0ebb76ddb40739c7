// The files that main reads and saves. The other tests of the whole command are in src/command/.
import server/scenarios { read_file, run_command, write_file }
import ./command/plans { bare_ground, yard }
import ./command/running { refused }

with scenarios

// Runs the scene on a simulated machine that has the real main and these files.
pub fn with_files(files: [(Str, [u8])], scene: fn()) {
  scenarios.run(main, autostart: false, files: files, scene)
}

test "a plan that's missing or wrong is refused" {
  with_files([], () => {
    expect run_command("park") == refused("\"park\": no such file or folder")
    write_file("park", "{yard}\nground 1x1")
    expect run_command("park") == refused("park: line 7: ground is given twice")
  })
}

test "the picture never replaces the plan" {
  (text, option) = each((yard[..], "-o"), (bare_ground[..], "--out"))
  with_files([("plan", text)], () => {
    expect run_command("plan {option} ./plan") == refused("--out would overwrite the plan")
    expect read_file("plan") == text
    expect run_command("plan {option} nowhere/day.svg").exit_code == 3
  })
}

test "no picture is saved if there's no spot to suggest" {
  with_files([("yard", yard), ("day.svg", "yesterday's")], () => {
    expect run_command("yard -o day.svg --bench 9x9 --hours 11-15").exit_code == 1
    expect read_file("day.svg") == "yesterday's"
  })
}
