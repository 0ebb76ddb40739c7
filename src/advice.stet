// Answers the question of where a bench should go.
import ./bench { Shade, Shortlist, Spot }
import ./clock { Hours }
import ./grid { Grid }
import ./measure { Extent }
import ./plan { Plan }
import ./providers { Provider }
import ./sun { Sample }
import ./sun_map { SunMap }

pub data Question { size: Extent, hours: Hours, shortlist: Shortlist }
pub data Suggestion { spot: Spot, providers: List<Provider> }

pub data Advice {
  question: Question,
  daylight: Size,  // How many minutes the sun is up in the question's hours.
  covered: Int,    // How many cells the bench covers.
  suggestions: List<Suggestion>,
}

pub table NoAdvice | message: Str {
  dark             | "the sun is down for all of those hours"
  too_narrow       | "the bench is too narrow to cover the middle of a cell. Use a smaller --cell"
  no_room          | "there's no room for a bench of that size"
}

// `samples` and `day` are for the whole day.
pub fn ask(
  question: Question,
  playground: Plan,
  cells: Grid,
  samples: [Sample],
  day: SunMap,
) -> Advice {
  covered = cells.covered_by(question.size)
  if covered == 0 { fail NoAdvice.too_narrow }
  wanted = samples.filter(sample => question.hours.has(sample.minute))
  if wanted.is_empty() { fail NoAdvice.dark }

  in_hours = SunMap.of(playground, cells, wanted)
  shade = Shade { cells, in_hours: in_hours.shaded, all_day: day.shaded }
  spots = bench.suggest(playground, shade, question.size, question.shortlist)
  if spots.is_empty() { fail NoAdvice.no_room }

  suggestions = spots.map(spot => Suggestion {
    spot,
    providers: providers.of(spot.place, playground, cells, wanted),
  })

  Advice { question, daylight: wanted.size, covered, suggestions }
}

// An amount of shade, in thousandths of what would cover the bench for all of its hours. It's
// rounded down, so that 1000 means that no cell under it has any sun.
pub fn Advice.thousandths(self, shade: Int) -> Int { shade * 1000 / (@covered * @daylight) }
