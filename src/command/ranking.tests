// Which spots are suggested, their shares and what is named for them.
import random
import server/scenarios { CommandResult }
import /src/model
import /src/model_report { Search, low_warning, rough_warning }
import ./plans { equator }
import ./running { ranking_for, run_plan }
import ./searches { arguments_for, random_search, random_season_search }

with scenarios

test "a ranking that can be worked out by hand" {
  expect ranking_for(equator, "--cell 1 --bench 1x1 --hours 12-14 --apart 0") == """
    Shadiest spots for 1 × 1 m, from 12:00 to 14:00 (120 minutes of daylight):
    1. 53.3% shade at x 2 to 3, y 0 to 1
         Shed: 53.3%, within 12:56 to 14:00
    2. 0% shade at x 3 to 4, y 0 to 1
    {rough_warning(1000)}

    """
}

test "a second shadow in the same place adds no shade, and hours are by the clock" {
  twice = "{equator}\nnoon 13:00\nwall Fence: from 1.9,-5 to 1.9,6 height 2"
  expect ranking_for(twice, "--cell 1 --bench 1x1 --hours 13-15 --spots 1") == """
    Shadiest spots for 1 × 1 m, from 13:00 to 15:00 (120 minutes of daylight):
    1. 53.3% shade at x 2 to 3, y 0 to 1
         Shed: 53.3%, within 13:56 to 15:00
         Fence: 53.3%, within 13:56 to 15:00
    {rough_warning(1000)}

    """
}

test "night isn't counted as shade" {
  expect ranking_for(equator, "--cell 1 --bench 1x1 --hours 0-7").ends_with(
    "(60 minutes of daylight):\n1. 0% shade at x 2 to 3, y 0 to 1\n{rough_warning(1000)}\n"
  )
}

// The bench ends partway through a cell whose middle is inside the building.
test "a building on the side away from the sun isn't said to give shade" {
  terrace = "latitude 50\ndate 2027-03-20\nground 2x1\nbuilding Hall: at 0,0.6 size 2x5 height 5"
  expect ranking_for(terrace, "--cell 0.25 --bench 2x0.6 --hours 11-13")
    .ends_with("daylight):\n1. 0% shade at x 0 to 2, y 0 to 0.6\n{rough_warning(250)}\n")
}

// A low kerb shades a few cells of the 200, in the day's last few minutes.
test "a little shade isn't called 0%, and a little sun isn't called 100%" {
  field = "latitude 0\ndate 2027-03-20\nground 20x10\n"
  kerb = "{field}building Kerb: at -1,0 size 1x1 height 0.01"
  expect ranking_for(kerb, "--cell 1 --bench 20x10 --hours 6-18").lines()[1..] == [
    "1. under 0.1% shade at x 0 to 20, y 0 to 10",
    "     Kerb: under 0.1%, within 17:55 to 18:00",
    low_warning,
  ]

  // The shadow reaches the last cells' middles, 19.5 m out, at 15:00.
  cliff = "{field}building Cliff: at -1,-50 size 1x100 height 19.5"
  expect ranking_for(cliff, "--cell 1 --bench 20x10 --hours 14:59-18").contains("1. 99.9% shade")
  expect ranking_for(cliff, "--cell 1 --bench 20x10 --hours 15-18").contains("1. 100% shade")
}

test "five spots are suggested, either way round and at least --apart from each other" {
  text = """
    title Yard
    latitude 51.5
    date 2027-06-21
    noon 12:00
    north 0
    ground 5x5
    building Gym: at -4,-1 size 4x6 height 3
    """
  expect run_plan(text, "--bench 2x1 --hours 13-16 --apart 0.5") == CommandResult {
    stdout: """
      Yard, 21 June 2027, 51.5° north
      The sun is up from 03:48 to 20:12 (984 minutes), and reaches 62°.
      The sunniest ground has 977 minutes of sun and 7 of shade.

      Shadiest spots for 2 × 1 m, from 13:00 to 16:00 (180 minutes of daylight):
      1. 99.3% shade at x 0 to 1, y 0.6 to 2.6
           Gym: 99.3%, within 13:00 to 16:00
      2. 86.8% shade at x 0 to 2, y 3.1 to 4.1
           Gym: 86.8%, within 13:00 to 16:00
      3. 56.7% shade at x 1.5 to 2.5, y 0.4 to 2.4
           Gym: 56.7%, within 13:50 to 16:00
      4. 25.4% shade at x 2.5 to 3.5, y 2.9 to 4.9
           Gym: 25.4%, within 14:51 to 16:00
      5. 12.1% shade at x 3 to 4, y 0 to 2
           Gym: 12.1%, within 15:17 to 16:00

      """,
  }
}

fn expect_ranking(search: Search) {
  text = model_report.plan_text(search.playground)
  outcome = run_plan(text, "{arguments_for(search)}")
  if search.wanted().is_empty() {
    expect outcome.exit_code == 1 and outcome.stdout == ""
    return
  }

  lines = outcome.stdout.lines()
  expect lines[4].contains("({search.wanted().size.with_commas()} minute")
  expect lines[5..].join("\n") == search.ranking().join("\n")
}

test "the ranking is the one that rays and a plain search give" {
  search = if each(false, true) {
    random_season_search(each(0..24))
  } else {
    random_search(each(0..40))
  }

  expect_ranking(search)
}

test "so is the ranking with trees that are bare on some of the dates" {
  seed = each(0..16)
  var search = if each(false, true) { random_season_search(seed) } else { random_search(seed) }
  var rng = random.new(u64(2000 + seed))
  search.playground = model.with_leafy_trees(search.playground, search.dates(), edit rng)
  expect_ranking(search)
}
