// Options that are left out, and those that are refused.
import server/scenarios { run_command }
import /src/main { with_files }
import ./plans { yard }
import ./running { picture_of, ranking_for, refused, run_plan }

with scenarios

test "options that are left out have the values that README.md gives" {
  question = "--bench 1x0.5 --hours 11-15"
  expect ranking_for(yard, question)
    == ranking_for(yard, "{question} --spots 5 --apart 2 --cell 0.05")
  expect picture_of(yard) == picture_of(yard, "--cell 0.25")
  with_files([], () => {
    expect run_command("--help").stdout.contains("0.25 by default, or 0.1 or 0.05 to suit a bench")
  })
}

test "a question that's incomplete or malformed is refused" {
  expect run_plan(yard, "--bench 2x1") == refused("--bench and --hours go together (see --help)")
  for wrong in ["--hours 15-11", "--bench 2", "--spots 0", "--apart -1"] {
    expect run_plan(yard, "--bench 2x1 --hours 11-15 {wrong}").exit_code == 2
  }
}

test "a season that's wrong, or has no bench, is refused by its option's name" {
  (question, may) = ("--bench 2x1 --hours 11-14", "--season 2027-05-01..2027-05-31")
  for (arguments, option) in [
    ("{question} --season 2027-06-10..2028-06-10", "--season"),
    ("{question} --season 2027-06-10..2027-06-09", "--season"),
    ("{question} --season 2027-06-10..2027-06-31", "--season"),
    (may, "--season"),
    ("{may} --hours 11-14", "--season"),
    ("{question} {may} --every 0", "--every"),
    ("{question} {may} --every 1.5", "--every"),
    ("{question} --every 7", "--every"),
    ("--hours 11-14 --every 7", "--every"),
  ] {
    outcome = run_plan(yard, arguments)
    expect outcome.exit_code == 2 and outcome.stdout == "" and outcome.stderr.contains(option)
  }
}
