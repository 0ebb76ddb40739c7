// Each spot's chart of its share through a season.
import random
import time { Date }
import zone
import server/scenarios
import /src/advice
import /src/bench { Shortlist }
import /src/clock { Hours }
import /src/measure { Extent }
import /src/model_report { Search, rough_warning }
import /src/picture/reading
import /src/picture/viewer
import /src/plan_file
import /src/season { Season, Span }
import ./plans { arctic }
import ./running { picture_of }
import ./searches { arguments_for, random_season_search }
import ./warnings { expect_warnings }

with scenarios

// Each spot's chart has the shares that rays find, a gap just at dark dates, and its least ringed.
fn expect_charts(search: Search) {
  svg = picture_of(model_report.plan_text(search.playground), arguments_for(search))
  scene = viewer.parse(svg).scene(none)
  (charts, places, dates) = (reading.charts(scene), search.best_places(), search.dates())
  days = time.days_between(dates[0], dates[dates.size - 1]) + 1
  expect scene.texts().has(search.season_line()) and charts.size == places.size
  leasts = scene.texts().filter(text => text.starts_with("Least"))
  expect leasts == places.map(place => search.least_line(place))

  for at, chart in charts {
    ring = chart.scene.of_class("least")[0].point("cx", "cy")
    for date in dates {
      x = chart.x_of(time.days_between(dates[0], date), days)
      part = search.part_on(places[at], date)
      expect (chart.part_at(x) is none) == (part is none)
      if part is some(found) { expect (chart.part_at(x) else -1.0).is_near(found, 0.01) }
      expect ring.x.is_near(x, 0.06) == leasts[at].contains(" {model_report.date_text(date)}:")
    }
  }
}

test "the picture gives the season, and each spot's least and chart" {
  search = random_season_search(each(0..12))
  if not search.wanted().is_empty() { expect_charts(search) }
}

test "a chart of 366 dates has a gap for the polar night" {
  span = Span.read("2027-06-10..2028-06-09") else panic("it's a season")
  question = advice.Question {
    size: Extent { width: 6000, depth: 3000 },
    hours: Hours { start: 715, end: 725 },
    shortlist: Shortlist { count: 1, gap: 0 },
    season: Season { span, step: 1 },
  }

  expect_charts(Search { playground: plan_file.read(arctic), cell: 2000, question })
}

test "a chart names each of its months, in its place and clear of the next" (seed: u32) {
  var rng = random.new(seed)
  start = Date.from_day_number(20_000 + rng.below(800))
  first = [start, start.year_month().last_day()][rng.below(2)]
  days = [1, 2, 366, 1 + rng.below(366)][rng.below(4)]
  last = Date.from_day_number(first.day_number() + days - 1)
  question = "--bench 1x1 --cell 1 --hours 12-13 --season {first}..{last} --every 366"
  svg = picture_of("latitude 66\ndate 2027-12-21\nground 1x1", question)
  picture = viewer.parse(svg)
  chart = reading.charts(picture.scene(none))[0]
  (names, months) = (chart.months(), first.through(last).chunks_by(date => date.month))
  expect names.map(name => name.text)
    == months.map(month => zone.format("%b", month[0].start_of_day()))

  for at, name in names {
    middle = months[at][months[at].size / 2]
    day_width = chart.frame.number("width") / F64(days)
    expect name.point().x
      .is_near(chart.x_of(time.days_between(first, middle), days), 12.0 + day_width / 2.0)
    if at > 0 { expect name.point().x - names[at - 1].point().x > 23.0 }
  }

  // The names are on the page, and the warning has a row below them.
  expect names.all(name => name.point().x + 11.0 < reading.page_of(picture).width)
  expect_warnings(svg, [rough_warning(1000)])
}
