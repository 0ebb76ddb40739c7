// A plan's positions, names and line ends, through the whole command. src/plan_file.tests has more.
import server/scenarios { CommandResult }
import ./plans { bare_ground, yard_summary }
import ./running { ranking_for, refused, run_plan }

with scenarios

test "a position may have spaces after its comma, but needs its Y" {
  spaced = """
    title Yard
    latitude 51.5
    date 2027-06-21
    noon 12:00
    north 0
    ground 8x7
    tree Oak: at 5, 3 radius 2.5 height 7 trunk 0.4
    wall Fence: from 1, 0.5 to 7,  1 height 1.8 thickness 0.2
    """

  expect run_plan(spaced, "--bench 2.5x2.5 --hours 11-14 --spots 1") == CommandResult {
    stdout: """
      {yard_summary}
      Shadiest spots for 2.5 × 2.5 m, from 11:00 to 14:00 (180 minutes of daylight):
      1. 96.5% shade at x 4.25 to 6.75, y 3.75 to 6.25
           Oak: 96.5%, within 11:00 to 14:00

      """,
  }

  text = "latitude 51.5\ndate 2027-06-21\nground 8x7\ntree Oak: at 5, radius 2 height 6"
  expect run_plan(text) == refused(
    "plan: line 4: at should be X,Y in metres from -10000 to 10000, such as 12,3.5, not \"5,\""
  )
}

test "a name may have a year, a position or the word size" {
  text = """
    title Yard
    latitude 51.5
    date 2027-06-21
    noon 12:00
    north 0
    ground 6x4
    wall Wall from 1990: from 0,-0.1 to 6,-0.1 height 2 thickness 0.2
    tree Oak at 5,-1: at 5,-1 radius 1.5 height 6 trunk 0.4
    building Plot 3: size of a shed: at 0,4 size 2x1 height 1
    """

  expect run_plan(text, "--bench 2.5x2.5 --hours 11-13 --spots 1") == CommandResult {
    stdout: """
      {yard_summary}
      Shadiest spots for 2.5 × 2.5 m, from 11:00 to 13:00 (120 minutes of daylight):
      1. 87.1% shade at x 3.5 to 6, y 0 to 2.5
           Oak at 5,-1: 78.4%, within 11:00 to 13:00
           Wall from 1990: 39%, within 11:00 to 13:00

      """,
  }
}

test "a measurement in a name is refused with its line" {
  (date, line) = each(
    ("2027-03-15", "tree Oak: leaves 05-01..10-31: at 10,5 radius 4.5 height 11"),
    ("2027-03-15", "tree Oak leaves 05-01..10-31: at 10,5 radius 4.5 height 11"),
    ("2027-06-21", "wall W: thickness 3: from 0,5 to 20,5 height 3"),
    ("2027-06-21", "tree Oak at 5,5 radius 3 height 9 tree Elm: at 18,18 radius 1 height 5"),
  )

  text = "latitude 51.5\ndate {date}\nground 20x20\n{line}\n"
  outcome = run_plan(text, "--bench 2.5x2.5 --hours 11-13 --spots 1")
  expect outcome.exit_code == 2 and outcome.stdout == ""
  expect outcome.stderr.starts_with("shadows: plan: line 4: ")
}

test "each fault in a name has its own message" {
  (line, message) = each(
    (
      "tree Oak: at B2: at 3,2 radius 2 height 7",
      "there's a colon after the measurements. Give each obstacle or comment its own line",
    ),
    (
      "tree Oak: at 3,2 radius 2 height 7 leaves: 05-01..10-31",
      "leaves should be two days of the year as MM-DD..MM-DD, such as 05-01..10-31, with no colon",
    ),
    (
      "tree Oak: trunk .5: at 3,2 radius 2 height 7",
      "the name has \"trunk .5\" in it. Measurements go after the last colon",
    ),
  )

  text = "{bare_ground}{line}\n"
  expect run_plan(text) == refused("plan: line 4: {message}")
}

test "two trees of one name are told apart by their lines" {
  oaks = """
    title Yard
    latitude 51.5
    date 2027-06-21
    noon 12:00
    north 0
    ground 12x8
    tree Oak: at 3,3 radius 2.5 height 7 trunk 0.4
    tree Oak: at 9,3 radius 2 height 7 trunk 0.4
    tree Elm: at 6,-1 radius 2 height 12 trunk 0.4
    """

  expect ranking_for(oaks, "--bench 2.5x2.5 --hours 9-16 --spots 2") == """
    Shadiest spots for 2.5 × 2.5 m, from 09:00 to 16:00 (420 minutes of daylight):
    1. 93.4% shade at x 5 to 7.5, y 3.5 to 6
         Oak (line 7): 46%, within 11:41 to 16:00
         Oak (line 8): 31.3%, within 09:00 to 12:17
         Elm: 19.1%, within 10:56 to 13:16
    2. 56.2% shade at x 0.5 to 3, y 3.5 to 6
         Oak (line 7): 55%, within 09:00 to 14:11
         Elm: 16.8%, within 09:24 to 11:36
         Oak (line 8): 1.2%, within 09:00 to 09:30

    """
}

test "leaves that are wrong, or on a wall, are refused with their line" {
  oak = "tree Oak: at 7,-0.5 radius 3.5 height 9 leaves"
  wanted = "leaves should be two days of the year as MM-DD..MM-DD, such as 05-01..10-31"
  for (line, message) in [
    ("{oak} 04-31..10-31", "{wanted}, not \"04-31..10-31\""),
    ("{oak} 2027-05-01..2027-10-31", "{wanted}, not \"2027-05-01..2027-10-31\""),
    ("wall Hedge: from 0,0 to 11,0 height 2 leaves 05-01..10-31", "a wall has no \"leaves\""),
  ] {
    text = "latitude 51.5\ndate 2027-06-21\nground 11x7\n{line}\n"
    expect run_plan(text) == refused("plan: line 4: {message}")
  }
}

test "an obstacle isn't lost behind a comment's paragraph separator, or the like" {
  lines = "# noon is at 12:00\u{b}# the hall\u{2029}building Hall: at 0,0 size 4x2 height 7"
    + "\u{85}building Hall: at 4,0 size 4x2.5 height 4"
    + "\u{c}tree Oak: at 9,3 radius 2 height 6 trunk 0.4\n"
  text = "title Yard\nlatitude 51.5\ndate 2027-06-21\nground 8x6\n{lines}"
  expect run_plan(text, "--bench 2.5x2.5 --hours 9-13 --spots 2") == CommandResult {
    stdout: """
      {yard_summary}
      Shadiest spots for 2.5 × 2.5 m, from 09:00 to 13:00 (240 minutes of daylight):
      1. 96.5% shade at x 1.5 to 4, y 2 to 4.5
           Hall (line 7): 68.4%, within 09:00 to 13:00
           Hall (line 8): 43.5%, within 09:00 to 11:53
           Oak: 1.1%, within 09:00 to 09:33

      """,
  }
}
