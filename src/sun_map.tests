import random
import ./model

test "overlapping shadows count once" {
  var map = SunMap.new(4)
  map.add_minute([Run { first: 0, end: 2 }, Run { first: 1, end: 3 }, Run { first: 1, end: 2 }])
  map.add_minute([Run { first: 2, end: 3 }])
  expect map.shaded == [1, 1, 2, 0] and map.sunny == [1, 1, 0, 2]
}

test "a day's minutes match those found by following rays" {
  var rng = random.new(each(0..30))
  var playground = model.random_plan(edit rng)
  if each(false, true) {
    playground = model.with_leafy_trees(playground, [playground.date], edit rng)
  }

  samples = sun.daylight(playground.latitude, playground.date, playground.noon)
  map = SunMap.of(playground, Grid { cell: 1500, columns: 6, rows: 5 }, samples)
  for at in 0..30 {
    shaded = model.shaded_minutes(playground, samples, at % 6 * 1500 + 750, at / 6 * 1500 + 750)
    expect map.shaded[at] == shaded and map.sunny[at] == samples.size - shaded
  }
}
