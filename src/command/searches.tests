// Random plans and questions, which the slow model can answer too.
import random
import time { Date }
import /src/advice
import /src/bench { Shortlist }
import /src/clock { Hours }
import /src/measure { Extent }
import /src/model
import /src/model_report { Search, clock_time, metres }
import /src/plan { Plan }
import /src/season { Season, Span }

// Noon may be at any time, so the day may run past midnight.
pub fn random_search(seed: Int) -> Search {
  var rng = random.new(u64(seed))
  playground = model.random_plan(edit rng)
  noon = rng.below(1440)
  start = max(0, noon - rng.below(400))
  hours = if seed % 5 == 0 {
    Hours { start: 0, end: 1440 }
  } else {
    Hours { start, end: min(1440, start + 1 + rng.below(500)) }
  }

  size = Extent { width: 500 + 100 * rng.below(20), depth: 500 + 100 * rng.below(10) }
  shortlist = Shortlist { count: 1 + rng.below(5), gap: 200 * rng.below(10) }
  question = advice.Question { size, hours, shortlist }
  var obstacles = playground.obstacles
  for edit obstacle in obstacles { obstacle.name.written = ["Oak", "oak", "Elm"][rng.below(3)] }
  Search { playground: Plan { ..playground, noon, obstacles }, cell: 800, question }
}

// It has up to five dates, and sometimes begins with the plan's own.
pub fn random_season_search(seed: Int) -> Search {
  var search = random_search(seed), rng = random.new(u64(1000 + seed))
  start = search.playground.date.day_number() + [0, rng.below(400) - 200][rng.below(2)]
  length = rng.below([1, 40, 366, 366][rng.below(4)])
  span = Span { first: Date.from_day_number(start), last: Date.from_day_number(start + length) }
  search.question.season = Season { span, step: 1 + length / 4 + rng.below(1 + length / 4) }
  search
}

pub fn arguments_for(search: Search) -> Text {
  advice.Question { size, hours, shortlist, season } = search.question
  "--cell {metres(search.cell)} --bench {metres(size.width)}x{metres(size.depth)}"
    + " --hours {clock_time(hours.start)}-{clock_time(hours.end)}"
    + " --spots {shortlist.count} --apart {metres(shortlist.gap)}"
    + if season is some(judged) { " --season {judged.span} --every {judged.step}" } else { "" }
}
