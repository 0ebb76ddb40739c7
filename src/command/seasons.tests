// The ranking over a season, with its least and its months.
import server/scenarios { CommandResult }
import /src/model_report { low_warning }
import ./plans { arctic }
import ./running { run_plan }

with scenarios

test "over a summer, the best spot isn't midsummer's" {
  text = """
    title Yard
    latitude 51.5
    date 2027-06-21
    noon 13:00
    north 0
    ground 12x8
    tree Old oak: at 3,1 radius 4.5 height 11 trunk 0.8
    building Shed: at 8,0 size 4x2 height 3
    """

  question = "--bench 2.5x2.5 --hours 11-17 --spots 2"
  expect run_plan(text, "{question} --season 2027-05-01..2027-09-15 --out day.svg")
    == CommandResult {
      stdout: """
        Yard, 21 June 2027, 51.5° north
        The sun is up from 04:48 to 21:12 (984 minutes), and reaches 62°.
        The sunniest ground has 950 minutes of sun and 34 of shade.

        Shadiest spots for 2.5 × 2.5 m, from 11:00 to 17:00 (7,560 minutes of daylight):
        Season: 1 May 2027 to 15 September 2027, on 21 dates.
        1. 88.7% shade at x 8 to 10.5, y 2 to 4.5
           Least on 26 June 2027: 80.2%
           By month: May 88.1%, June 80.9%, July 84.7%, August 95.3%, September 98.2%
             Shed: 56%, within 11:00 to 17:00
             Old oak: 46.7%, within 13:21 to 17:00
        2. 85.2% shade at x 3 to 5.5, y 1.75 to 4.25
           Least on 15 September 2027: 63.7%
           By month: May 88.1%, June 91.8%, July 90.1%, August 81.9%, September 68%
             Old oak: 85.2%, within 11:00 to 17:00

        """,
    }
}

test "a season may be one day, which isn't the plan's" {
  text = """
    title Yard
    latitude 48
    date 2027-07-01
    noon 12:00
    north 0
    ground 40x12
    tree Street tree: at 43,6 radius 3 height 14 trunk 0.4
    building Neighbour: at 3,13 size 12x8 height 9
    """

  question = "--bench 2.5x2.5 --hours 8-10 --spots 1"
  expect run_plan(text, "{question} --season 2027-08-15..2027-08-15 --out day.svg")
    == CommandResult {
      stdout: """
        Yard, 1 July 2027, 48° north
        The sun is up from 04:07 to 19:53 (946 minutes), and reaches 65°.
        The sunniest ground has 946 minutes of sun and 0 of shade.

        Shadiest spots for 2.5 × 2.5 m, from 08:00 to 10:00 (120 minutes of daylight):
        Season: 15 August 2027 to 15 August 2027, on 1 date.
        1. 67% shade at x 31.25 to 33.75, y 9.5 to 12
           Least on 15 August 2027: 67%
           By month: August 67%
             Street tree: 67%, within 08:09 to 10:00

        """,
    }
}

test "a season may cross New Year, with shared names and rough shares as on one date" {
  text = """
    title Yard
    latitude -33.9
    date 2028-01-15
    noon 13:00
    north 20
    ground 9x6
    tree Gum: at 2,4.5 radius 2.5 height 8 trunk 0.4
    tree Gum: at 6.5,5 radius 2 height 9 trunk 0.4
    wall Fence: from 0,6.1 to 9,6.1 height 1.8 thickness 0.2
    """

  question = "--bench 2x1 --hours 10-15 --spots 2 --cell 0.5"
  expect run_plan(text, "{question} --season 2027-11-15..2028-03-14 --every 30") == CommandResult {
    stdout: """
      Yard, 15 January 2028, 33.9° south
      The sun is up from 06:00 to 20:00 (840 minutes), and reaches 77°.
      The sunniest ground has 840 minutes of sun and 0 of shade.

      Shadiest spots for 2 × 1 m, from 10:00 to 15:00 (1,500 minutes of daylight):
      Season: 15 November 2027 to 14 March 2028, on 5 dates.
      1. 86.4% shade at x 0.5 to 2.5, y 5 to 6
         Least on 14 March 2028: 84.5%
         By month: November 84.7%, December 90.1%, January 87.6%, February 85.2%, March 84.5%
           Fence: 43.7%, within 10:00 to 15:00
           Gum (line 7): 31.1%, within 10:02 to 14:30
           Gum (line 8): 23.1%, within 10:00 to 11:52
      2. 71.7% shade at x 1 to 3, y 2 to 3
         Least on 15 December 2027: 61.5%
         By month: November 68.1%, December 61.5%, January 63.4%, February 81.6%, March 84%
           Gum (line 7): 61.4%, within 11:10 to 15:00
           Gum (line 8): 13.2%, within 10:19 to 12:42
      {low_warning}
      These shares are rough: the bench is under 10 cells of 0.5 m across. A smaller --cell gives finer ones.

      """,
  }
}

test "dark dates count among the dates, but aren't the least, and a dark month is left out" {
  text = arctic.replace("2027-06-21", "2027-12-21")
  question = "--bench 2.5x2.5 --hours 10-14 --spots 1"
  expect run_plan(text, "{question} --season 2027-10-01..2028-03-10 --every 14") == CommandResult {
    stdout: """
      Yard, 21 December 2027, 69.6° north
      The sun doesn't rise on this day.
      The sunniest ground has 0 minutes of sun and 0 of shade.

      Shadiest spots for 2.5 × 2.5 m, from 10:00 to 14:00 (2,022 minutes of daylight):
      Season: 1 October 2027 to 10 March 2028, on 13 dates.
      1. 76% shade at x 0.75 to 3.25, y 1.5 to 4
         Least on 1 October 2027: 75%
         By month: October 75.5%, November 76.3%, January 82.9%, February 76%, March 75.2%
           Hut: 76%, within 10:00 to 14:00
      {low_warning}

      """,
  }
}

test "a season of 366 dates has its first month twice" {
  text = """
    title Yard
    latitude 65.5
    date 2027-06-21
    noon 12:00
    north 0
    ground 3x2
    wall Fence: from -20,-0.1 to 20,-0.1 height 2.5 thickness 0.2
    """

  question = "--bench 2x1 --hours 0-24 --spots 1 --cell 1"
  expect run_plan(text, "{question} --season 2027-06-10..2028-06-09 --every 1") == CommandResult {
    stdout: """
      Yard, 21 June 2027, 65.5° north
      The sun is up from 01:12 to 22:48 (1,296 minutes), and reaches 48°.
      The sunniest ground has 888 minutes of sun and 408 of shade.

      Shadiest spots for 2 × 1 m, from 00:00 to 24:00 (266,960 minutes of daylight):
      Season: 10 June 2027 to 9 June 2028, on 366 dates.
      1. 71.3% shade at x 0 to 2, y 0 to 1
         Least on 19 June 2027: 44.2%
         By month: June 44.6%, July 49.6%, August 65.3%, September 89.8%, October 100%, November 100%, December 100%, January 100%, February 100%, March 96.5%, April 72.7%, May 53.9%, June 46.4%
           Fence: 71.3%, within 06:06 to 17:55
      These shares are rough: the bench is under 10 cells of 1 m across. A smaller --cell gives finer ones.

      """,
  }
}

test "spots that tie in the hours go by their whole days, and the least is the earliest of equals" {
  text = """
    title Yard
    latitude 51.5
    date 2027-06-21
    noon 12:00
    north 0
    ground 10x3
    building School: at -1,-8 size 14x8 height 12
    tree Birch: at 12,3 radius 2 height 7 trunk 0.4
    """

  question = "--bench 2.5x2.5 --hours 11:30-12:30 --spots 1"
  expect run_plan(text, "{question} --season 2027-06-01..2027-07-20 --every 21") == CommandResult {
    stdout: """
      Yard, 21 June 2027, 51.5° north
      The sun is up from 03:48 to 20:12 (984 minutes), and reaches 62°.
      The sunniest ground has 660 minutes of sun and 324 of shade.

      Shadiest spots for 2.5 × 2.5 m, from 11:30 to 12:30 (240 minutes of daylight):
      Season: 1 June 2027 to 20 July 2027, on 4 dates.
      1. 100% shade at x 2.25 to 4.75, y 0 to 2.5
         Least on 1 June 2027: 100%
         By month: June 100%, July 100%
           School: 100%, within 11:30 to 12:30

      """,
  }
}
