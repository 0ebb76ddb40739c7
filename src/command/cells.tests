// The size of the cells, and how near a share comes to the shade on the whole bench.
import random
import server/scenarios { CommandResult }
import /src/measure { Extent }
import /src/model
import /src/model_report { metres }
import /src/plan { Plan }
import /src/plan_file
import /src/sun
import ./plans { fenced, fenced_report, yard }
import ./running { ranking_for, refused, run_and_save, run_plan }

with scenarios

test "a cell size that can't be used is refused" {
  expect run_plan(yard, "--cell 0").exit_code == 2
  expect run_plan(yard, "--cell 0.001")
    == refused("the ground has over 4,000,000 cells. Use a larger --cell")
}

// The only cell's middle would be 12.5 m out.
test "ground with no cell's middle on it isn't given the sun of a point beyond it" {
  text = "latitude 50\ndate 2027-06-21\nground 4x4\nbuilding Hall: at 0,0 size 4x4 height 5"
  expect run_plan(text, "--cell 25")
    == refused("the ground is too narrow to hold the middle of a cell. Use a smaller --cell")
}

// Some of these grounds are too narrow for a 0.25 m cell.
test "with no --cell, the whole run is as if the one that suits the bench had been given" (
  seed: u32,
) {
  var rng = random.new(seed)
  side = [999, 1000, 2499, 2500, 1 + rng.below(125), 1 + rng.below(3000)][rng.below(6)]
  longer = side + rng.below(500)
  (width, depth) = if rng.below(2) == 0 { (side, longer) } else { (longer, side) }
  ground = Extent { width: width + rng.below(1000), depth: depth + rng.below(1 + depth) }
  playground = Plan { ..model.random_plan(edit rng), ground }
  cell = model_report.chosen_cell(ground, Extent { width, depth })
  question = "--bench {metres(width)}x{metres(depth)} --hours 11-13"
  text = model_report.plan_text(playground)
  expect run_and_save(text, question) == run_and_save(text, "{question} --cell {metres(cell)}")
}

test "a bench with its front in the sun isn't called 100% shade" {
  expect run_plan(fenced, "--bench 1.8x0.6 --hours 11-14 --spots 1")
    == CommandResult { stdout: fenced_report("1.8 × 0.6", "85.6%", "x 1.1 to 2.9, y 0 to 0.6") }
  expect run_plan(fenced, "--bench 1.5x1 --hours 11-14 --spots 1")
    == CommandResult { stdout: fenced_report("1.5 × 1", "49.3%", "x 1.2 to 2.7, y 0 to 1") }
}

// The bench fills the ground, so there's one spot. The fence is so long that its shadow's edge runs
// straight along the bench, and rays from each millimetre across it find its true share.
test "behind any fence, a share is within 10 points of the shade on the whole bench" (seed: u32) {
  var rng = random.new(seed)
  depth = 500 + rng.below(2500)
  (latitude, height) = (35 + rng.below(20), 500 + rng.below(3000))
  text = """
    latitude {latitude}
    date 2027-06-21
    ground 3x{metres(depth)}
    wall Fence: from -500,-0.1 to 500,-0.1 height {metres(height)}
    """

  playground = plan_file.read(text)
  midday = sun.daylight(playground.latitude, playground.date, playground.noon)
    .filter(sample => 720 <= sample.minute < 725)
  var shade = 0
  for y in 1..=depth { shade += model.shaded_minutes(playground, midday, 1500, y) }

  ranking = ranking_for(text, "--bench 3x{metres(depth)} --hours 12-12:05")
  share = ranking.lines()[1].trim_prefix("1. ").cut('%').0.to_float() else panic("it's a number")
  expect share.is_near(100.0 * F64(shade) / F64(depth * midday.size), 10.0)
}
