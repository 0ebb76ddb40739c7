// Runs the whole command on a plan's text. The tests in this folder have a file for each subject.
import server/scenarios { CommandResult, read_file, run_command }
import /src/main { with_files }

// How a run ended, and what it left in day.svg.
pub data Saved { outcome: CommandResult = CommandResult {}, picture: Text? = none }

pub fn Saved.svg(self) -> Text { @picture else panic("it was saved") }

// Each run has a new machine, with nothing on it but the file "plan".
fn run(plan_text: Str, arguments: Str) -> Saved {
  var saved = Saved {}
  with_files([("plan", plan_text)], () => {
    saved.outcome = run_command("plan {arguments}")
    saved.picture = read_file("day.svg")
  })

  saved
}

pub fn run_plan(plan_text: Str, arguments: Str = "") -> CommandResult {
  run(plan_text, arguments).outcome
}

pub fn run_and_save(plan_text: Str, arguments: Str) -> Saved {
  run(plan_text, "-o day.svg {arguments}")
}

pub fn ranking_for(plan_text: Str, arguments: Str) -> Text {
  run_plan(plan_text, arguments).stdout.cut_text("\n\n").1 else panic("there's a ranking")
}

pub fn picture_of(plan_text: Str, arguments: Str = "") -> Text {
  saved = run_and_save(plan_text, arguments)
  expect saved.outcome.exit_code == 0
  saved.svg()
}

pub fn refused(message: Str) -> CommandResult {
  CommandResult { exit_code: 2, stderr: "shadows: {message}\n" }
}
