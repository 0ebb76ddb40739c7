import /src/plan_file

expect colour(0, 900) == "#1e2454" and colour(900, 900) == "#fff7c4"
expect band_minutes(984) == 30 and band_minutes(1440) == 40 and band_minutes(2) == 5

test "a snapshot fades in, and stays until the next is whole" {
  expect [30, 45, 60, 90, 95].map(elapsed => opacity(elapsed, 30, 60, 30))
    == [0.0, 0.5, 1.0, 1.0, 0.0]
}

test "open ground gains a colour with each band of minutes" {
  playground = plan_file.read("latitude 0\ndate 2027-03-20\nground 2x1")
  cells = Grid { cell: 1000, columns: 2, rows: 1 }
  samples = sun.daylight(playground.latitude, playground.date, playground.noon)
  day = Timeline.of(samples) else panic("it's day")
  svg = draw(playground, cells, samples, View.of(playground.ground), day).into_text()
  layers = svg.split_text("<g opacity=").list()[1..]
  expect layers.map(layer => layer.count("<path")) == List.filled_by(36, at => at + 1)
  expect layers[35].starts_with("'1'") and layers[35].contains("#fff7c4")
}

test "a sunny cell is drawn where it is on the ground" {
  field = Field { columns: 3, rows: 3, values: [0.0, 0.0, 0.0, 0.0, 9.0, 0.0, 0.0, 0.0, 0.0] }
  panel = View.of(Extent { width: 5300, depth: 3000 })
  expect path_data(field, 4.5, Grid { cell: 1000, columns: 3, rows: 3 }, panel)
    == "M130 180 180 230 230 180 180 130Z"
}
