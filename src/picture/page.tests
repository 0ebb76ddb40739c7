import time
import /src/bench { Shortlist }
import /src/clock { Hours }
import /src/measure { Extent }
import /src/plan { Obstacle }
import /src/plan_file
import /src/sun_map { SunMap }

// At 15:00 the sun is 45 degrees up in the west, so the 2 m shed's shadow is 2 m long.
test "a shadow is drawn where it falls" {
  playground = plan_file.read(
    "latitude 0\ndate 2027-03-20\nground 5.3x1\nbuilding Shed: at 0,0 size 1x1 height 2"
  )

  samples = sun.daylight(playground.latitude, playground.date, playground.noon)
  svg = draw(playground, Grid { cell: 1000, columns: 6, rows: 1 }, samples, none)
  east_face = svg.split_text("attributeName='points' values='").list()[2]
  at_three = east_face.split(';').list()[9 * 60 / timeline.minutes_per_frame]
  pixels = at_three.words().filter_map(word => word.to_float())
  expect pixels.size == 8
  for at, expected in [130.0, 130.0, 130.0, 30.0, 330.0, 30.0, 330.0, 130.0] {
    expect pixels[at].is_near(expected, 1.5)
  }
}

test "any measurements at all give a picture with real numbers in it" (
  place: (sun.Latitude, time.Date, clock.Minute, plan.Bearing),
  ground: Extent,
  obstacle: Obstacle,
  hours: Hours,
) {
  (latitude, date, noon, north) = place
  obstacles: List<Obstacle> = [Obstacle { ..obstacle, name: "Thing" }]
  playground = Plan { title: "", latitude, date, noon, north, ground, obstacles }
  cell = max(ground.width, ground.depth).ceil_div(3)
  cells = Grid.over(ground, cell) else panic("there are nine cells at most")
  samples = sun.daylight(latitude, date, noon)
  size = Extent { width: cell, depth: cell }
  question = advice.Question { size, hours, shortlist: Shortlist { count: 2, gap: 0 } }
  day = SunMap.of(playground, cells, samples)
  var answer: Advice? = none
  {
    answer = advice.ask(question, playground, cells, samples, day)
  } catch _ {}

  svg = draw(playground, cells, samples, answer).lower_ascii()
  expect not svg.contains("nan") and not svg.replace("indefinite", "").contains("inf")
}
