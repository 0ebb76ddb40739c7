import random
import time
import ./model

const metre_grid = Grid { cell: 1000, columns: 5, rows: 5 }

// The grid as rows of text from the top, with # for shade.
fn sketch(obstacle: Obstacle, light: Light) -> List<Text> {
  runs = shaded_runs(obstacle, light, metre_grid, 0, 5)
  marks =
    List.filled_by(25, at => if runs.any(run => run.first <= at < run.end) { "#" } else { "." })
  marks.chunks(5).map(row => row.join("")).reversed()
}

test "with the sun 45 degrees up in the south, a shadow runs north as far as the hut is high" {
  base = Rect { left: 1000, bottom: 1000, width: 1000, depth: 1000 }
  hut = Obstacle { name: plan.Name { written: "Hut" }, height: 2000, shape: :building(base) }
  direction = sun.Direction { east: 0.0, north: -(0.5.sqrt()), up: 0.5.sqrt() }
  south = sun.Sample {
    date: time.Date { year: 2027, month: 3, day: 20 },
    minute: 720,
    sun: direction,
  }

  expect sketch(hut, Light.from(south, 0.0)) == [".....", ".#...", ".#...", ".#...", "....."]

  // Here north is to the right.
  expect sketch(hut, Light.from(south, 90.0)) == [".....", ".....", ".....", ".###.", "....."]
}

test "a cell is shaded just if a ray from it to the sun meets the obstacle" (
  seed: u32,
  latitude: sun.Latitude,
  date: time.Date,
  north: Bearing,
) {
  var rng = random.new(seed)
  obstacle = model.random_obstacle(edit rng, unit: if seed % 2 == 0 { 1 } else { 250 })
  samples = sun.daylight(latitude, date, 720)
  if samples.is_empty() { return }
  cells = Grid { cell: 500, columns: 17, rows: 15 }
  for sample in [samples[0], samples[rng.below(samples.size)], samples[samples.size / 2]] {
    runs = shaded_runs(obstacle, Light.from(sample, north), cells, 0, 15)
    for at in 0..17 * 15 {
      (x, y) = (F64(at % 17 * 500 + 250), F64(at / 17 * 500 + 250))
      ray = model.ray_to_sun(x, y, sample.sun, north)

      // Within a micrometre of a shadow's edge, either answer is right.
      is_shaded = runs.any(run => run.first <= at < run.end)
      expect model.meets(ray, obstacle, margin: if is_shaded { 0.001 } else { -0.001 }) == is_shaded
    }
  }
}
