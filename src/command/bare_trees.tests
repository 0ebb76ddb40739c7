// Trees with `leaves`, in the ranking and in the picture.
import server/scenarios { CommandResult }
import /src/model_report { rough_warning }
import /src/picture/viewer
import ./running { picture_of, ranking_for, run_and_save, run_plan }

with scenarios

const oak_yard = """
  title Yard
  latitude 51.5
  date 2027-04-30
  noon 13:00
  ground 11x7
  building Shed: at 0,0 size 3x2 height 2.4
  tree Old oak: at 7,-0.5 radius 3.5 height 9 trunk 0.6 leaves 05-01..10-31
  """

test "a tree gives no shade on the day before its leaves come" {
  expect run_plan(oak_yard, "--bench 2.5x2.5 --hours 11-17 --spots 1 --out day.svg")
    == CommandResult {
      stdout: """
        Yard, 30 April 2027, 51.5° north
        The sun is up from 05:42 to 20:18 (876 minutes), and reaches 53°.
        The sunniest ground has 876 minutes of sun and 0 of shade.

        Shadiest spots for 2.5 × 2.5 m, from 11:00 to 17:00 (360 minutes of daylight):
        1. 54.5% shade at x 0.5 to 3, y 2 to 4.5
             Shed: 54.5%, within 11:00 to 17:00

        """,
    }
}

test "a tree gives its shade on its first day in leaf" {
  text = oak_yard.replace("2027-04-30", "2027-05-01")
  expect run_plan(text, "--bench 2.5x2.5 --hours 11-17 --spots 1") == CommandResult {
    stdout: """
      Yard, 1 May 2027, 51.5° north
      The sun is up from 05:41 to 20:19 (878 minutes), and reaches 54°.
      The sunniest ground has 826 minutes of sun and 52 of shade.

      Shadiest spots for 2.5 × 2.5 m, from 11:00 to 17:00 (360 minutes of daylight):
      1. 77.2% shade at x 3 to 5.5, y 1 to 3.5
           Old oak: 39.4%, within 11:00 to 14:12
           Shed: 37.8%, within 13:10 to 17:00

      """,
  }
}

test "over a season, a tree is named only for its shade while in leaf" {
  text = oak_yard.replace("2027-04-30", "2027-06-21")
  expect run_plan(
    text,
    "--bench 2.5x2.5 --hours 11-17 --spots 1 --season 2027-04-20..2027-06-19 --every 20",
  )
    == CommandResult {
      stdout: """
        Yard, 21 June 2027, 51.5° north
        The sun is up from 04:48 to 21:12 (984 minutes), and reaches 62°.
        The sunniest ground has 984 minutes of sun and 0 of shade.

        Shadiest spots for 2.5 × 2.5 m, from 11:00 to 17:00 (1,440 minutes of daylight):
        Season: 20 April 2027 to 19 June 2027, on 4 dates.
        1. 65.6% shade at x 3 to 5.5, y 0.75 to 3.25
           Least on 20 April 2027: 38.5%
           By month: April 38.5%, May 75.4%, June 72.9%
             Shed: 35%, within 13:09 to 17:00
             Old oak: 30.6%, within 11:00 to 14:23

        """,
    }
}

test "leaves may last over New Year" {
  text = """
    title Yard
    latitude -34
    date 2028-01-10
    noon 12:00
    ground 8x6
    tree Plane: at 4,7 radius 4 height 10 trunk 0.5 leaves 10-01..04-30
    tree Pine: at 10,7 radius 2.5 height 9 trunk 0.4
    """
  expect run_plan(
    text,
    "--bench 2.5x2.5 --hours 10-14 --spots 1 --season 2028-04-29..2028-05-01 --every 1",
  )
    == CommandResult {
      stdout: """
        Yard, 10 January 2028, 34° south
        The sun is up from 04:57 to 19:03 (846 minutes), and reaches 78°.
        The sunniest ground has 846 minutes of sun and 0 of shade.

        Shadiest spots for 2.5 × 2.5 m, from 10:00 to 14:00 (720 minutes of daylight):
        Season: 29 April 2028 to 1 May 2028, on 3 dates.
        1. 77.7% shade at x 5.5 to 8, y 0 to 2.5
           Least on 1 May 2028: 36.5%
           By month: April 98.4%, May 36.5%
             Plane: 42.7%, within 10:50 to 14:00
             Pine: 36.9%, within 10:00 to 12:09

        """,
    }
}

test "leaves that come on 29 February are out on 1 March in a common year" {
  text = """
    title Yard
    latitude 40
    date 2027-02-28
    noon 12:00
    ground 6x5
    tree Almond: at 3,-3 radius 3 height 7 trunk 0.4 leaves 02-29..11-15
    """
  expect run_plan(text, "--bench 2.5x2.5 --hours 11-13 --spots 1 --season 2027-02-28..2027-03-01")
    == CommandResult {
      stdout: """
        Yard, 28 February 2027, 40° north
        The sun is up from 06:27 to 17:33 (666 minutes), and reaches 42°.
        The sunniest ground has 666 minutes of sun and 0 of shade.

        Shadiest spots for 2.5 × 2.5 m, from 11:00 to 13:00 (240 minutes of daylight):
        Season: 28 February 2027 to 1 March 2027, on 2 dates.
        1. 50% shade at x 1.75 to 4.25, y 0 to 2.5
           Least on 28 February 2027: 0%
           By month: February 0%, March 100%
             Almond: 50%, within 11:00 to 13:00

        """,
    }
}

// With no shade anywhere, the tie would go to the bottom left corner.
test "a bench isn't put on the trunk of a bare tree" {
  tree = "tree Oak: at 0.5,0.5 radius 2 height 9 leaves 05-01..10-31"
  winter = "latitude 51.5\ndate 2027-01-10\nground 2x1\n{tree}"
  expect ranking_for(winter, "--cell 1 --bench 1x1 --hours 11-13 --apart 0").lines()[1..]
    == ["1. 0% shade at x 1 to 2, y 0 to 1", rough_warning(1000)]
}

test "a bench isn't put under the low top of a bare tree" {
  text = """
    title Yard
    latitude 51.5
    date 2027-04-15
    noon 12:00
    north 0
    ground 4x3
    building Hall: at 0,-3 size 4x3 height 2.5
    tree Hazel: at 1.8,1.2 radius 1.2 height 3 trunk 0.2 leaves 05-01..10-31
    """
  expect run_plan(text, "--bench 1x1 --hours 11-14 --spots 1") == CommandResult {
    stdout: """
      Yard, 15 April 2027, 51.5° north
      The sun is up from 05:10 to 18:50 (820 minutes), and reaches 48°.
      The sunniest ground has 820 minutes of sun and 0 of shade.

      Shadiest spots for 1 × 1 m, from 11:00 to 14:00 (180 minutes of daylight):
      1. 96.8% shade at x 3 to 4, y 0 to 1
           Hall: 96.8%, within 11:00 to 14:00

      """,
  }
}

// All of a picture but its trees, its labels and the line ends between its tags.
fn shadows_and_map(svg: Str) -> Text {
  svg.split('<')
    .filter(tag => not ["treetop", "trunk", "name"].any(class => tag.contains("class='{class}'")))
    .filter(tag => not tag.starts_with("/text>"))
    .map(tag => tag.trim_end())
    .join("<")
}

test "a bare tree is an outline with a trunk, and the shadows and the map are as if it weren't there" {
  svg = picture_of(oak_yard)
  scene = viewer.parse(svg).scene(none)
  expect scene.of_class("name").map(label => label.text) == ["Shed", "Old oak (bare)"]
  expect scene.of_class("treetop").map(top => top.get("style")) == ["fill: none", "fill: none"]
  in_leaf = viewer.parse(picture_of(oak_yard.cut_text(" leaves").0)).scene(none)
  for at, top in in_leaf.of_class("treetop") {
    expect ["cx", "cy", "r"].all(name => scene.of_class("treetop")[at].get(name) == top.get(name))
  }

  expect scene.of_class("trunk").map(trunk => trunk.get("style")) == ["", ""]
  expect shadows_and_map(svg) == shadows_and_map(picture_of(oak_yard.cut_text("tree").0))
}

test "a tree that's in leaf on every date has the report and the picture of one without leaves" {
  question =
    "--cell 1 --bench 2x1 --hours 11-17 {each("", "--season 2027-05-01..2027-10-31 --every 60")}"
  summer = oak_yard.replace("2027-04-30", "2027-06-21")
  leafy = run_and_save(summer, question)
  expect leafy.picture is not none and leafy == run_and_save(summer.cut_text(" leaves").0, question)
}

test "with a season, a tree is drawn as on the plan's date, and listed for the season's" {
  question = "--bench 2.5x2.5 --hours 11-17 --spots 1 --season 2027-04-20..2027-06-19 --every 20"
  texts = viewer.parse(picture_of(oak_yard, question)).scene(none).texts()
  expect texts.has("Old oak (bare)") and texts.has("Shed 35%, Old oak 30.6%")
}
