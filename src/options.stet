// The command line.
import cli
import ./advice { Question }
import ./bench { Shortlist }
import ./cell_size
import ./clock { Hours }
import ./measure { Extent, Length, metres_text }
import ./season { Season, Span, Step }

pub type Distance = Int where 0 <= it <= measure.max_length

pub data Metres { millimetres: Distance }

Metres is Shown {
  fn text(self) -> Text { metres_text(@millimetres) }
}

Metres is FromText {
  misfit = "must be metres up to 10000, such as 0.5"
  fn read(text: Str) -> Metres? {
    Metres { millimetres: try Distance.of(try measure.read_coordinate(text)) }
  }
}

pub type SpotCount = Int where it >= 1

const usual_step = 7

// Follows a day of shadows across a playground, and finds shady spots for a bench or a sandbox.
pub data Options {
  plan: cli.File,  // the playground, its latitude and the date
  out: cli.File?,  // where to save the animated SVG
  bench: Extent?,  // the size of a bench or a sandbox in metres, such as 1.8x0.6
  hours: Hours?,  // when it should be shaded, such as 11-15 or 10:30-14:00
  season: Span?,  // the dates to rank spots over, such as 2027-05-01..2027-09-15
  step: Step?,  // the days between the season's judged dates (7 by default)
  spots: SpotCount = 5,  // how many spots to suggest
  apart: Metres = Metres { millimetres: 2000 },  // the least gap between suggested spots
  // the side of a ground cell (0.25 by default, or 0.1 or 0.05 to suit a bench)
  cell: Metres?,
}
  where step is none or season is not none, "--every needs --season",
    season is none or bench is not none, "--season needs --bench",
    (bench is none) == (hours is none), "--bench and --hours go together",
    cell?.millimetres != 0, "--cell can't be 0"

pub Options is cli.Cli {
  plan as "PLAN"
  out as "-o --out FILE"
  bench as "--bench SIZE"
  hours as "--hours FROM-TO"
  season as "--season FROM..TO"
  step as "--every DAYS"
  apart as "--apart METRES"
  cell as "--cell METRES"
}

pub fn Options.cell_for(self, ground: Extent) -> Length {
  claim if @cell is some(given) { result == given.millimetres }
  claim if @cell is none and @bench is none { result == 250 }
  claim if @cell is none and @bench is some(size) { result == cell_size.to_suit(size, ground) }

  if @cell is some(given) { return given.millimetres }
  if @bench is some(size) { cell_size.to_suit(size, ground) } else { cell_size.usual }
}

pub fn Options.question(self) -> Question? {
  shortlist = Shortlist { count: @spots, gap: @apart.millimetres }
  judged = @season.map(span => Season { span, step: @step else usual_step })
  Question { size: try @bench, hours: try @hours, shortlist, season: judged }
}
