import random
import /src/grid { Grid }
import /src/measure { Extent }
import /src/model
import /src/plan { Plan }
import /src/plan_file
import ./page
import ./reading
import ./viewer { Pixel, Scene, Shape }

// Labels don't depend on the sun, so it's left out.
fn scene_of(playground: Plan) -> Scene {
  viewer.parse(page.draw(playground, Grid.over(playground.ground, 1000), [], none)).scene(none)
}

fn is_wholly_inside(label: Shape, width: F64) -> Bool {
  Pixel { x, y } = label.point()
  label.is_unclipped(Pixel { x: x - width / 2.0, y: y - 10.3 })
    and label.is_unclipped(Pixel { x: x + width / 2.0, y: y + 2.6 })
}

fn yard_with(obstacles: Str) -> Scene {
  scene_of(plan_file.read("latitude 48\ndate 2027-07-01\nground 40x12\n{obstacles}"))
}

test "a street tree and a neighbour's house have their labels on what shows of them" {
  scene = yard_with("""
    tree Street tree: at 43,6 radius 3 height 14 trunk 0.4
    building Neighbour: at 3,13 size 12x8 height 9
    """)

  [tree, house] = scene.of_class("name") else panic("there are two labels")
  expect tree.text == "Street tree" and is_wholly_inside(tree, 61.0)
  expect house.text == "Neighbour" and is_wholly_inside(house, 57.0)
  expect scene.of_class("treetop")[0]
    .covers(tree.axes.to_page(tree.number("x") + 25.0, tree.number("y")))
  expect scene.of_class("building")[0].covers(house.point())
}

test "a slanting wall is labelled where it crosses the panel" {
  scene = yard_with("wall Bank: from 0,-4 to 200,196 height 2 thickness 1.5")
  expect scene.of_class("wall")[0].covers(scene.of_class("name")[0].point())
}

test "a label that slides into the corner isn't under the compass" {
  scene = yard_with("building Flats: at 41,13 size 20x20 height 9")
  (label, compass) = (scene.of_class("name")[0], scene.shapes.filter(shape => shape.text == "N")[0])
  expect label.point().x + reading.text_width("Flats", 11.0) / 2.0 < compass.point().x - 14.0
}

// In DejaVu Sans, W and the ellipsis are about as wide as the font is high.
test "a long name of the widest letters is cut to 36, and has its line after that" {
  hedge = "wall {"W".repeat(90)}: from {each(-2, 42)},0 to {each(-2, 42)},9 height 2\n"
  labels = yard_with(hedge + hedge).of_class("name")
  expect labels.map(label => label.text) == [4, 5].map(line => "{"W".repeat(35)}… (line {line})")
  expect labels.all(label => is_wholly_inside(label, 36.0 * 11.0 + 43.0))
}

// The ground is small, so many of these obstacles are partly or wholly out of sight.
test "whatever shows in the panel has its label wholly inside it" (seed: u32) {
  var rng = random.new(seed)
  word = ["garden ", "GARDEN ", "遊び場", "Plot 12 "][rng.below(4)]
  name = Name { written: word.repeat(1 + rng.below(9)).trim() }
  scene = scene_of(Plan {
    ..model.random_plan(edit rng),
    ground: Extent { width: 501 + rng.below(9000), depth: 501 + rng.below(9000) },
    obstacles: [Obstacle { ..model.random_obstacle(edit rng), name }],
  })

  label = scene.of_class("name")[0]
  solid = (scene.of_class("building") + scene.of_class("wall") + scene.of_class("treetop"))[0]
  var shows = false
  for x in 0..=590 by 10 {
    for y in 0..=590 by 10 {
      shows = shows or solid.covers(label.axes.to_page(F64(x), F64(y)))
    }
  }

  if shows {
    expect label.text == unicode.truncate(name.written, 36)
    expect is_wholly_inside(label, reading.text_width(label.text, 11.0))
  }
}

// The yard's date is 1 July.
test "a bare tree's label says so after its cut name and its line, and is still inside" {
  x = each(-3, 20, 43)
  tree = "tree {"W".repeat(90)}: at {x},{each(0, 14)} radius 3 height 9 leaves"
  labels = yard_with("{tree} 07-02..06-30\n{tree} 07-01..07-01").of_class("name")
  cut_name = "{"W".repeat(35)}…"
  expect labels.map(label => label.text) == ["{cut_name} (line 4) (bare)", "{cut_name} (line 5)"]
  expect is_wholly_inside(labels[0], 36.0 * 11.0 + 43.0 + 37.0)
}

test "so does that of a bare tree that doesn't show, where a shared name is in sight" {
  tree = "tree Street tree: at 43,6 radius 0.5 height 9 leaves 10-01..04-30\n"
  labels = yard_with(tree + tree).of_class("name")
  expect labels.map(label => label.text) == [4, 5].map(line => "Street tree (line {line}) (bare)")
  expect labels.all(label => is_wholly_inside(label, reading.text_width(label.text, 11.0)))
}
