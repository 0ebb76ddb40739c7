import random
import time
import unicode
import /src/bench { Shortlist }
import /src/clock { Hours }
import /src/measure { Extent }
import /src/model
import /src/plan { Obstacle }
import /src/plan_file
import /src/sun_map { SunMap }
import ./reading { Legend, MinuteMap }
import ./viewer { Element, Scene, Shape }

// At 15:00 the sun is 45 degrees up in the west, so the 2 m shed's shadow is 2 m long.
test "a shadow is drawn where it falls" {
  playground = plan_file.read(
    "latitude 0\ndate 2027-03-20\nground 5.3x1\nbuilding Shed: at 0,0 size 1x1 height 2"
  )

  samples = sun.daylight(playground.latitude, playground.date, playground.noon)
  svg = draw(playground, Grid { cell: 1000, columns: 6, rows: 1 }, samples, none)
  east_face = svg.split_text("attributeName='points' values='").list()[2]
  at_three = east_face.split(';').list()[9 * 60 / timeline.minutes_per_frame]
  pixels = at_three.words().filter_map(word => word.to_float())
  expect pixels.size == 8
  for at, expected in [130.0, 130.0, 130.0, 30.0, 330.0, 30.0, 330.0, 130.0] {
    expect pixels[at].is_near(expected, 1.5)
  }
}

test "any measurements at all give a picture with real numbers in it" (
  place: (sun.Latitude, time.Date, clock.Minute, plan.Bearing),
  extent: Extent,
  obstacle: Obstacle,
  hours: Hours,
) {
  (latitude, date, noon, north) = place
  obstacles: List<Obstacle> = [Obstacle { ..obstacle, name: plan.Name { written: "Thing" } }]
  cell = max(extent.width, extent.depth).ceil_div(3)

  // Ground that's any narrower is refused.
  ground = Extent { width: max(extent.width, cell / 2 + 1), depth: max(extent.depth, cell / 2 + 1) }
  playground = Plan { title: "", latitude, date, noon, north, ground, obstacles }
  cells = Grid.over(ground, cell)
  samples = sun.daylight(latitude, date, noon)
  size = Extent { width: cell, depth: cell }
  question = advice.Question { size, hours, shortlist: Shortlist { count: 2, gap: 0 } }
  day = SunMap.of(playground, cells, samples)
  var answer: Advice? = none
  { answer = advice.ask(question, playground, cells, day) } catch _ {}

  svg = draw(playground, cells, samples, answer).lower_ascii()
  expect not svg.contains("nan") and not svg.replace("indefinite", "").contains("inf")
}

// A plan, its daylight and its picture.
data Drawn { playground: Plan, samples: List<Sample>, picture: Element }

fn Drawn.of(playground: Plan, cell: measure.Length) -> Drawn {
  samples = sun.daylight(playground.latitude, playground.date, playground.noon)
  cells = Grid.over(playground.ground, cell)
  Drawn { playground, picture: viewer.parse(draw(playground, cells, samples, none)), samples }
}

// What's shown in a frame. There are eight to the second.
fn Drawn.frame(self, number: Int) -> Scene { @picture.scene(F64(number) / 8.0) }

fn Drawn.last_frame(self) -> Int { @samples.size.ceil_div(5) }

// How many minutes after sunrise the picture's own clock says it is.
fn Drawn.elapsed(self, scene: Scene) -> Int {
  (reading.time_shown(scene) - @samples[0].minute).floor_mod(1440)
}

// The points of the ground where the shadows that are drawn aren't those of this sample. Within a
// third of a pixel of a shadow's edge, either answer is right. A building hides the ground under
// it.
fn wrongly_shaded(scene: Scene, playground: Plan, sample: Sample) -> List<(Int, Int)> {
  panel = reading.shadows_panel(scene, playground.ground)
  dark = scene.of_class("shadows") + scene.of_class("building") + scene.of_class("wall")
  var wrong = List<(Int, Int)>()
  for x in 50..playground.ground.width by 300 {
    for y in 50..playground.ground.depth by 300 {
      is_dark = dark.any(shape => shape.covers(panel.pixel(x, y)))
      margin = (if is_dark { 0.33 } else { -0.33 }) / panel.scale
      ray = model.ray_to_sun(F64(x), F64(y), sample.sun, playground.north)
      if playground.obstacles.any(obstacle => model.meets(ray, obstacle, margin)) != is_dark {
        wrong.push((x, y))
      }
    }
  }

  wrong
}

test "the shadows are where rays say, at the time on the picture's clock" {
  var rng = random.new(each(0..24))
  day = Drawn.of(model.random_plan(edit rng), 4000)
  sunset = day.samples.last() else return
  for eighth in 0..8 {
    frame = day.last_frame() * eighth / 8
    scene = day.frame(frame)
    expect day.elapsed(scene) == 5 * frame
    expect wrongly_shaded(scene, day.playground, day.samples[5 * frame]) == []
  }

  // The day's end is held for four seconds, and then it all starts again.
  for held in [0, 31] {
    scene = day.frame(day.last_frame() + held)
    expect reading.time_shown(scene) == sunset.minute + 1
    expect wrongly_shaded(scene, day.playground, sunset) == []
  }

  expect day.elapsed(day.frame(day.last_frame() + 32)) == 0

  // A viewer that can't animate shows the last frame before noon.
  still = day.picture.scene(none)
  expect 0 <= day.playground.noon - reading.time_shown(still) < 5
  expect wrongly_shaded(still, day.playground, day.samples[day.elapsed(still)]) == []
}

// The middles of the squares of this `side` at which the map doesn't show the sunny minutes among
// `samples`, to the nearest band. An outline may be half a pixel out, so this also allows for how
// much the minutes can change in that distance, toward a corner of the square.
fn wrongly_mapped(scene: Scene, day: Drawn, samples: [Sample], side: Int) -> List<(Int, Int)> {
  ground = day.playground.ground
  panel = reading.map_panel(scene, ground)
  map = MinuteMap.of(scene, Legend.of(scene))
  tolerance = F64(day.band()) / 2.0 + F64(samples.size) * 0.71 / (F64(side) * panel.scale)

  // The legend has about 400 colours, so one can't be read more closely than this.
  precision = F64(day.samples.size) / 400.0
  var wrong = List<(Int, Int)>()
  for x in side / 2..ground.width by side {
    for y in side / 2..ground.depth by side {
      sunny = samples.size - model.shaded_minutes(day.playground, samples, x, y)
      if not map.at(panel.pixel(x, y)).is_near(F64(sunny), tolerance + precision) {
        wrong.push((x, y))
      }
    }
  }

  wrong
}

// The minutes between the map's snapshots, and between its colours.
fn Drawn.band(self) -> Int { 5 * @last_frame().ceil_div(36) }

test "by its legend, the map shows the sunny minutes that rays find up to the time on the clock" {
  var rng = random.new(each(0..16))
  day = Drawn.of(model.random_plan(edit rng), 1000)
  if day.samples.is_empty() { return }
  for snapshot in 0..day.samples.size by 4 * day.band() {
    scene = day.frame(snapshot / 5)
    expect wrongly_mapped(scene, day, day.samples[..day.elapsed(scene)], 1000) == []
  }

  ends = [day.frame(day.last_frame()), day.frame(day.last_frame() + 31), day.picture.scene(none)]
  for scene in ends { expect wrongly_mapped(scene, day, day.samples, 1000) == [] }
}

test "between snapshots, the map of open ground keeps pace with the clock" {
  day = Drawn.of(plan_file.read("latitude 0\ndate 2027-03-20\nground 2x1"), 1000)
  legend = Legend.of(day.frame(0))
  expect legend.colours.size == 720 + 1
  for frame in 0..=day.last_frame() {
    scene = day.frame(frame)
    middle = reading.map_panel(scene, day.playground.ground).pixel(1000, 500)
    expect MinuteMap.of(scene, legend).at(middle).is_near(F64(day.elapsed(scene)), 2.0)
  }
}

test "a grid that's too fine to draw is mapped from every third cell, in the right places" {
  playground = plan_file.read("""
    latitude 66.4
    date 2027-12-21
    north 50
    ground 35x3
    building Hut: at 4,0.5 size 3x1 height 2
    wall Fence: from 20,-1 to 31,1 height 1
    """)

  day = Drawn.of(playground, 50)
  expect wrongly_mapped(day.picture.scene(none), day, day.samples, 150) == []
}

test "both panels show each obstacle where a ray straight up would meet it" {
  var rng = random.new(each(0..12))
  playground = model.random_plan(edit rng)
  scene = Drawn.of(playground, 4000).picture.scene(none)
  solid = scene.of_class("building") + scene.of_class("wall") + scene.of_class("treetop")
  for panel in reading.both_panels(scene, playground.ground) {
    for x in 50..playground.ground.width by 200 {
      for y in 50..playground.ground.depth by 200 {
        is_drawn = solid.any(shape => shape.covers(panel.pixel(x, y)))
        margin = (if is_drawn { 0.15 } else { -0.15 }) / panel.scale
        ray = model.Ray { x: F64(x), y: F64(y), dx: 1e-9, dy: 1e-9, dz: 1.0 }
        expect playground.obstacles.any(obstacle => model.meets(ray, obstacle, margin)) == is_drawn
      }
    }
  }
}

const yard = """
  latitude 51.5
  date 2027-03-01
  noon 12:37
  north 70
  ground 12x9
  building Hall: at 0,0 size 6x3 height 6
  tree Oak: at 9,5 radius 2.5 height 7
  """

// Whether a shape is turned clockwise by this much of a circle.
fn is_turned_by(shape: Shape, turns: F64) -> Bool {
  difference = shape.axes.turn.to_degrees() / 360.0 - turns
  difference.is_near(difference.round(), 0.001)
}

test "the compass, the rulers and the names agree with the plan" {
  playground = plan_file.read(yard)
  scene = Drawn.of(playground, 1000).picture.scene(none)
  expect scene.shapes.count(shape => shape.text == "N" and is_turned_by(shape, 70.0 / 360.0)) == 1
  for panel in reading.both_panels(scene, playground.ground) {
    (at, marks) = (panel.pixel(10_000, 8000), scene.of_class("ruler"))
    expect marks.any(mark => mark.text == "10 m" and mark.point().x.is_near(at.x, 0.1))
    expect marks.any(mark => mark.text == "8" and mark.point().y.is_near(at.y, 5.0))
  }

  for (name, class) in [("Hall", "building"), ("Oak", "treetop")] {
    labels = scene.of_class("name").filter(label => scene.of_class(class)[0].covers(label.point()))
    expect labels.map(label => label.text) == [name]
  }
}

test "the clock's hands, and the sun on its path, agree with the clock's digits" {
  day = Drawn.of(plan_file.read(yard), 4000)
  scene = day.picture.scene(each(none, 0.0, 3.0, 11.5, 17.0))
  now = F64(reading.time_shown(scene))
  [.., hour_hand, minute_hand] = scene.of_class("hand") else panic("there are two hands")
  expect is_turned_by(hour_hand, now / 720.0) and is_turned_by(minute_hand, now / 60.0)

  [eight, ten] = scene.of_class("ruler")
      .filter(mark => mark.text is "08:00" | "10:00")
      .map(mark => mark.point().x)
    else panic("every second hour is marked")
  expected = eight + (ten - eight) * (now - 480.0) / 120.0
  expect scene.of_class("sun")[0].point().x.is_near(expected, 1.0)
}

fn picture_with_advice(
  text: Str = yard,
  size: Extent = Extent { width: 2000, depth: 1000 },
) -> Text {
  playground = plan_file.read(text)
  cells = Grid.over(playground.ground, 1000)
  samples = sun.daylight(playground.latitude, playground.date, playground.noon)
  question = advice.Question {
    size,
    hours: Hours { start: 600, end: 840 },
    shortlist: Shortlist { count: 2, gap: 0 },
  }

  day = SunMap.of(playground, cells, samples)
  draw(playground, cells, samples, advice.ask(question, playground, cells, day))
}

test "on each panel, the ground is at the back, and then come shade, obstacles and spots" {
  scene = viewer.parse(picture_with_advice()).scene(none)
  var layers: List<Text> = scene.shapes.filter_map(shape => match shape.classes.last() else "" {
    "building" | "treetop" | "trunk" => "obstacles"
    "grass" | "shadows" | "sunless" | "spot" => shape.classes.last()
    else => none
  })

  layers.dedup()
  expect layers.join(" ") == "grass shadows obstacles spot sunless obstacles spot"
}

test "the shadows are see-through as one group, so they're no darker where they overlap" {
  svg = picture_with_advice()
  expect svg.count("class='shadows'") == 1
  opacity = reading.style(viewer.parse(svg).scene(none), "shadows", "opacity").to_float()
  expect opacity is some(part) and 0.2 < part < 0.8
}

test "the hours that were asked for are underlined, below the midday sun" {
  scene = viewer.parse(picture_with_advice()).scene(none)
  [start, end] = scene.of_class("ruler").filter(mark => mark.text is "10:00" | "14:00")
    else panic("both hours are marked")
  line = scene.shapes.first_where(shape => shape.get("d") == "M{start.get("x")} 0H{end.get("x")}")
    else panic("they're underlined")
  expect scene.of_class("sun")[0].point().y < line.point().y
}

test "a trunk is drawn as thick as it is" {
  playground = plan_file.read("{yard} trunk 1")
  scene = Drawn.of(playground, 4000).picture.scene(none)
  (panel, trunk) = (reading.shadows_panel(scene, playground.ground), scene.of_class("trunk")[0])
  expect trunk.covers(panel.pixel(9490, 5000)) and not trunk.covers(panel.pixel(9510, 5000))
}

test "if the sun doesn't rise, all the ground is in shadow" {
  scene = Drawn.of(plan_file.read(yard.replace("51.5", "89")), 4000).picture.scene(none)
  expect scene.of_class("shadows").map(shape => "{shape.get("width")} by {shape.get("height")}")
    == ["100% by 100%"]
}

// A fourth row would have its middles inside the wall. In winter the sun never gets behind that.
test "the sunny side of a boundary wall isn't mapped as shade" {
  playground = plan_file.read("""
    latitude 51.5
    date 2027-12-21
    ground 4x3.4
    wall Boundary: from 0,3.6 to 4,3.6 height 2 thickness 0.4
    """)

  day = Drawn.of(playground, 1000)
  scene = day.picture.scene(none)
  beside_wall = reading.map_panel(scene, playground.ground).pixel(2000, 3300)
  minutes = MinuteMap.of(scene, Legend.of(scene)).at(beside_wall)
  expect minutes.is_near(F64(day.samples.size), F64(day.band()) / 2.0)
}

// The sun is in the south all day, so these shade none of the ground.
test "what's just beyond the ground doesn't darken the map of it, even in a corner" (seed: u32) {
  var rng = random.new(seed)
  (width, depth) = (501 + rng.below(4000), 501 + rng.below(4000))
  behind = measure.Rect { left: -1000, bottom: depth, width: 7000, depth: 2000 }
  beside = measure.Rect { left: width, bottom: -1000, width: 2000, depth: 7000 }
  for (north, base) in [(0.0, behind), (90.0, beside)] {
    playground = Plan {
      ..plan_file.read("latitude 66\ndate 2027-12-21\nground 1x1"),
      north,
      ground: Extent { width, depth },
      obstacles: [
        Obstacle { name: plan.Name { written: "Hall" }, height: 5000, shape: :building(base) },
      ],
    }

    day = Drawn.of(playground, 1000)
    scene = day.picture.scene(none)
    panel = reading.map_panel(scene, playground.ground)
    map = MinuteMap.of(scene, Legend.of(scene))
    for x in [20, width / 2, width - 20] {
      for y in [20, depth / 2, depth - 20] {
        expect map.at(panel.pixel(x, y)).is_near(F64(day.samples.size), F64(day.band()) / 2.0)
      }
    }
  }
}

fn random_name(edit rng: random.Rng) -> Text {
  word = ["garden ", "GARDEN ", "遊び場", "Plot 12 "][rng.below(4)]
  word.repeat(1 + rng.below([3, 20][rng.below(2)])).trim()
}

// The huts stand anywhere across the panel, even in its margins, and only the first shades the
// spot. Only the second is in sight, so only its label is cut.
test "a shared name shows its line in full, in its label and in the list" (seed: u32) {
  var rng = random.new(seed), text = "latitude 66\ndate 2027-12-21\nground 1x1\n"
  name = random_name(edit rng)
  var lines = List<Int>()
  for y in ["-1", "1"] {
    text.add(["", "# A comment\r\n", "\n".repeat(1000)][rng.below(3)])
    lines.push(text.count("\n") + 1)
    x = if y == "-1" { 0.0 } else { [-0.54, 0.54, rng.float() - 0.5][rng.below(3)] }
    text.add("building {name}: at {x.to_fixed(2)},{y} size 1x0.01 height 2\n")
  }

  scene = viewer.parse(picture_with_advice(text, Extent { width: 1000, depth: 1000 })).scene(none)
  labels = scene.of_class("name")
  expect labels.map(label => label.text)
    == ["{name} (line {lines[0]})", "{unicode.truncate(name, 36)} (line {lines[1]})"]
  for at, label in labels {
    end = label.point().x + reading.text_width(label.text, 11.0) / 2.0
    start = end - reading.text_width("(line {lines[at]})", 11.0)
    panel = label.clips[0]
    expect panel.point().x <= start and end <= panel.point().x + panel.number("width")
  }

  row = scene.texts().last_where(shown => shown.has('%')) else panic("the spot has names")
  (kept, some(_)) = row.cut_text(" (line {lines[0]}) ") else panic("the name has its line")
  expect kept == name or (kept.ends_with("…") and name.starts_with(kept.trim_suffix("…")))
}

test "whatever the names, the title stops short of the clock and the list of the page's edge" (
  seed: u32,
) {
  var rng = random.new(seed)
  count = 1 + rng.below(5)
  var text = "title {random_name(edit rng)}\nlatitude 66\ndate 2027-12-21\nground 1x1\n"
  shared_name = random_name(edit rng)
  for _ in 0..count {
    name = if rng.below(2) == 0 { shared_name } else { random_name(edit rng) }
    text.add("building {name}: at 0,-1 size 0.6x1 height 2\n")
  }

  picture = viewer.parse(picture_with_advice(text, Extent { width: 1000, depth: 1000 }))
  scene = picture.scene(none)

  title = scene.of_class("title")[0]
  face = scene.shapes.first_where(shape => shape.tag == "circle") else panic("there's a clock")
  expect title.point().x + reading.text_width(title.text, title.number("font-size"), is_bold: true)
    <= face.point().x - face.number("r")

  // Each obstacle is either named or counted.
  [_, row] = scene.shapes.filter(shape => shape.tag == "text" and shape.text.has('%'))
    else panic("a spot has its share and its names")
  left_out = count - row.text.count("%")
  expect left_out < count and (left_out == 0 or row.text.ends_with(", and {left_out} more"))
  expect row.point().x + reading.text_width(row.text, 14.0) <= reading.page_of(picture).width
}
