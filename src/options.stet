// The command line.
import cli
import ./measure { Length }

pub data Metres { length: Length }

Metres is Shown {
  fn text(self) -> Text { measure.metres_text(@length) }
}

Metres is FromText {
  misfit = "must be metres from 0.001 to 10000, such as 0.5"
  fn read(text: Str) -> Metres? { Metres { length: try measure.read_length(text) } }
}

// Follows a day of shadows across a playground.
pub data Options {
  plan: cli.File,                         // the playground, its latitude and the date
  cell: Metres = Metres { length: 250 },  // the side of a ground cell
}

pub Options is cli.Cli { plan as "PLAN", cell as "--cell METRES" }
