import cli
import time
import ./report
import ./sun

// Says when the sun is up.
data Options { latitude: sun.Latitude, date: time.Date }

Options is cli.Cli

fn main() -> u8 {
  options = cli.read<Options>("shadows") catch e { return cli.report(e) }
  Console.print(report.daylight(sun.daylight(options.latitude, options.date, 720)).trim_end())
  0
}
