// These tests run the real main on a simulated machine.
import server/scenarios { CommandResult, run_command }

test "it says when the sun is up" with scenarios {
  scenarios.run(main, autostart: false, () => {
    expect run_command("--latitude 51.5 --date 2027-06-21") == CommandResult {
      stdout: "The sun is up from 03:48 to 20:12 (984 minutes), and reaches 62°.\n",
    }
  })
}
