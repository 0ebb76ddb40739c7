// Questions with no answer: it's dark, the bench is too narrow, or there's no room.
import random
import server/scenarios { CommandResult }
import /src/measure { Extent }
import /src/model_report { metres }
import ./plans { arctic, bare_ground, yard }
import ./running { run_plan }

with scenarios

fn no_answer(message: Str) -> CommandResult {
  CommandResult { exit_code: 1, stderr: "shadows: {message}\n" }
}

fn no_room_at_corners(cell: Str) -> CommandResult {
  no_answer(
    "there's no room for a bench of that size at the corners of {cell} m cells."
      + " A smaller --cell may find some"
  )
}

test "a question with no answer ends with 1" {
  expect run_plan(yard, "--bench 2x1 --hours 22-24")
    == no_answer("the sun is down for all of those hours")
  for (text, hours) in [(yard, "11-15"), (bare_ground, "11-13")] {
    expect run_plan(text, "--bench 2x0.5 --hours {hours} --cell 1")
      == no_answer("the bench is too narrow to cover the middle of a cell. Use a smaller --cell")
  }

  expect run_plan(yard, "--bench 9x9 --hours 11-15") == no_room_at_corners("0.25")
  expect run_plan(yard, "--bench 11x11 --hours 11-15")
    == no_answer("there's no room for a bench of that size")
}

test "a season whose dates are all dark ends with 1, though the plan's date isn't" {
  winter = "--season 2027-12-01..2028-01-10"
  expect run_plan(arctic, "--bench 2.5x2.5 --hours 10-14 --spots 1 {winter}")
    == no_answer("the sun is down for all of those hours")
}

test "if there's room only between the grid's corners, a smaller --cell is suggested" {
  wall = "wall W: from 0,0 to 0,10 height 2"
  text = "latitude 51.5\ndate 2027-06-21\nground 2.7x10\n{wall}\n"
  question = "--bench 2.5x2.5 --hours 11-13 --spots 1"
  expect run_plan(text, question) == no_room_at_corners("0.25")
  expect run_plan(text, "{question} --cell 0.1").exit_code == 0
}

// The ground is all built over, and each of its sides is about as long as one of the bench's.
test "with no spot, the cell is named unless the bench is too big for the empty ground" (
  seed: u32,
) {
  var rng = random.new(seed)
  size = Extent { width: 300 + rng.below(3000), depth: 300 + rng.below(3000) }
  like = [size, size.turned()][rng.below(2)]
  ground = Extent { width: like.width + rng.below(3) - 1, depth: like.depth + rng.below(3) - 1 }
  is_given = rng.below(2) == 0
  cell = if is_given { 100 + rng.below(400) } else { model_report.chosen_cell(ground, size) }
  option = if is_given { "--cell {metres(cell)}" } else { "" }
  fits = [size, size.turned()].any(way => way.width <= ground.width and way.depth <= ground.depth)
  hall = "building Hall: at 0,0 size {ground} height 3"
  text = "latitude 66\ndate 2027-12-21\nground {ground}\n{hall}"
  expect run_plan(text, "--bench {size} --hours 11-13 {option}")
    == if fits {
      no_room_at_corners("{metres(cell)}")
    } else {
      no_answer("there's no room for a bench of that size")
    }
}
