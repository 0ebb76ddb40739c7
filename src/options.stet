// The command line.
import cli
import ./advice { Question }
import ./bench { Shortlist }
import ./clock { Hours }
import ./measure { Extent, metres_text }

pub type Distance = Int where 0 <= it <= measure.max_length

pub data Metres { millimetres: Distance }

Metres is Shown {
  fn text(self) -> Text { metres_text(@millimetres) }
}

Metres is FromText {
  misfit = "must be metres up to 10000, such as 0.5"
  fn read(text: Str) -> Metres? {
    Metres { millimetres: try Distance.of(try measure.read_coordinate(text)) }
  }
}

pub type SpotCount = Int where it >= 1

// Follows a day of shadows across a playground, and finds shady spots for a bench or a sandbox.
pub data Options {
  plan: cli.File,  // the playground, its latitude and the date
  out: cli.File?,  // where to save the animated SVG
  bench: Extent?,  // the size of a bench or a sandbox in metres, such as 1.8x0.6
  hours: Hours?,  // when it should be shaded, such as 11-15 or 10:30-14:00
  spots: SpotCount = 5,  // how many spots to suggest
  apart: Metres = Metres { millimetres: 2000 },  // the least gap between suggested spots
  cell: Metres = Metres { millimetres: 250 },  // the side of a ground cell
}
  where (bench is none) == (hours is none), "--bench and --hours go together",
    cell.millimetres > 0, "--cell can't be 0"

pub Options is cli.Cli {
  plan as "PLAN"
  out as "-o --out FILE"
  bench as "--bench SIZE"
  hours as "--hours FROM-TO"
  apart as "--apart METRES"
  cell as "--cell METRES"
}

pub fn Options.question(self) -> Question? {
  shortlist = Shortlist { count: @spots, gap: @apart.millimetres }
  Question { size: try @bench, hours: try @hours, shortlist }
}
