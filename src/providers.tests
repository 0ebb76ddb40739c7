import random
import ./model

test "runs that overlap count once, and only inside the rectangle" {
  runs = [Run { first: 5, end: 7 }, Run { first: 4, end: 6 }, Run { first: 0, end: 4 }]
  place = Rect { left: 10, bottom: 10, width: 16, depth: 14 }
  expect cells_shaded(runs, Grid { cell: 10, columns: 4, rows: 2 }, place) == 2
}

test "the providers are just the obstacles that rays from the spot meet" {
  var rng = random.new(each(0..40))
  playground = model.random_plan(edit rng)
  samples = sun.daylight(playground.latitude, playground.date, playground.noon)
  place = Rect { left: 3000, bottom: 2000, width: 1700, depth: 1200 }
  var tally = Tally.new(place, playground)
  for some_hours in samples.chunks(300) {
    expect tally.add(playground, Grid { cell: 1000, columns: 9, rows: 8 }, some_hours)
      == [3500, 4500].sum(x => model.shaded_minutes(playground, some_hours, x, 2500))
  }

  found = tally.named(playground)
  expect found.map(provider => -provider.shade).is_sorted()
  for obstacle in playground.obstacles {
    alone = Plan { ..playground, obstacles: [obstacle] }
    var shade = 0, minutes = List<Minute>()
    for sample in samples {
      count = model.shaded_minutes(alone, [sample], 3500, 2500)
        + model.shaded_minutes(alone, [sample], 4500, 2500)
      shade += count
      if count > 0 { minutes.push(sample.minute) }
    }

    minutes.sort()
    named = found.filter(provider => provider.name == obstacle.name)
    expect named.size == min(minutes.size, 1)
    for provider in named {
      expect provider.shade == shade
      expect provider.first == minutes[0] and provider.last == minutes[minutes.size - 1]
    }
  }
}
