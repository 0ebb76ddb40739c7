// Reads the command line and the plan, and writes the results. No other module uses ports.
import cli
import io
import system
import unix { Stderr }
import ./advice { Advice }
import ./grid { Grid }
import ./measure { Extent }
import ./options { Options }
import ./picture/page
import ./plan { Plan }
import ./plan_file
import ./report
import ./sun_map { SunMap }

// Nothing is saved until its file has been found not to be the plan that was read.
claim before io.save_or_print(out, _) {
  out is some(path) and every io.read_text(plan_path, _) returned _ {
    io.is_same_file(path, plan_path) returned false
  }
}

claim never uses files except [io.read_text, io.is_same_file, io.save_or_print]

data Failure { exit_code: u8, message: Text } where exit_code != 0

fn bad_input(message: Str) -> Failure { Failure { exit_code: 2, message } }
fn lost_output(message: Str) -> Failure { Failure { exit_code: 3, message } }

fn read_plan(file: cli.File) -> Plan {
  text = io.read_text(file.path()) catch e { fail bad_input("{e}") }
  plan_file.read(text) catch e { fail bad_input("{file.text()}: {e.message}") }
}

fn grid_for(options: Options, ground: Extent) -> Grid {
  Grid.over(ground, options.cell_for(ground)) catch e {
    fail bad_input(match e {
      :too_fine => "the ground has over {grid.max_cells.with_commas()} cells. Use a larger --cell"
      :too_coarse => "the ground is too narrow to hold the middle of a cell. Use a smaller --cell"
    })
  }
}

// There's none if the options don't ask about a bench.
fn advice_for(options: Options, playground: Plan, cells: Grid, day: SunMap) -> Advice? {
  proved require cells.fits(playground.ground)
  proved require day.is_of(playground, cells, playground.daylight(playground.date))

  advice.ask(try options.question(), playground, cells, day) catch e {
    fail Failure { exit_code: 1, message: report.no_advice_text(e) }
  }
}

fn save_picture(path: Path, plan_path: Path, svg: Str) {
  claim before io.save_or_print(_, _) { io.is_same_file(path, plan_path) returned false }

  is_the_plan = io.is_same_file(path, plan_path) catch e { fail lost_output("{e}") }
  if is_the_plan { fail bad_input("--out would overwrite the plan") }
  io.save_or_print(path, add => add(svg)) catch e { fail lost_output("{e}") }
}

type Stream = stdout | stderr

// A system that can't tell mustn't stop a picture from being saved.
fn is_stream(path: Path, stream: Path) -> Bool {
  io.is_same_file(path, stream) catch _ { false }
}

// Saving to a file's name puts a new file there. A stream that was open on the old one still takes
// writes, but nobody can read them. No call reports that, so this asks the same question before and
// after: if `path` was standard error and no longer is, the save has cut that stream off.
fn save_cuts_off_stderr(path: Path, plan_path: Path, svg: Str) -> Bool {
  was_stderr = is_stream(path, "/dev/stderr")
  save_picture(path, plan_path, svg)
  was_stderr and not is_stream(path, "/dev/stderr")
}

// Saves the picture, and returns the stream that's left for the report.
fn send_picture(path: Path, plan_path: Path, svg: Str) -> Stream {
  if not is_stream(path, "/dev/stdout") {
    save_picture(path, plan_path, svg)
    return :stdout
  }

  if save_cuts_off_stderr(path, plan_path, svg) {
    fail lost_output("the picture replaced the file that the report was to go to")
  }

  :stderr
}

fn send_report(text: Str, stream: Stream) {
  match stream {
    :stdout => io.write_stdout(text) catch e { fail lost_output("{e}") }
    :stderr => if Stderr.write(text) is :failed(reason) {
      fail lost_output("{io.Error { path: "standard error", reason }}")
    }
  }
}

fn run(options: Options) {
  // It succeeds only if the system took the whole report, and any picture.
  claim if succeeds {
    any report.summary(_, _, _, _) returned text {
      io.write_stdout(text) returned _ or Stderr.write(text) returned :done
    }
  }

  claim if succeeds and options.out is not none { io.save_or_print returned _ }

  // The advice is for the options' question and cells, and the plan that was read.
  claim before advice.ask(asked, place, squares, _) {
    options.question() == asked
      and squares.cell == options.cell_for(place.ground)
      and any plan_file.read(_) returned given { identical(place, given) }
  }

  playground = read_plan(options.plan)
  cells = grid_for(options, playground.ground)
  samples = playground.daylight(playground.date)
  day = SunMap.of(playground, cells, samples)
  answer = advice_for(options, playground, cells, day)

  stream: Stream = if options.out is some(file) {
    send_picture(file.path(), options.plan.path(), page.draw(playground, cells, samples, answer))
  } else {
    :stdout
  }

  send_report(report.summary(playground, samples, day, answer), stream)
}

fn main() -> u8 {
  // Apart from --help, only a run that succeeds ends with 0.
  claim if result == 0 { run returned _ or cli.report called }

  options = cli.read<Options>("shadows") catch e { return cli.report(e) }
  run(options) catch failure {
    return io.report(failure.exit_code, "shadows: {system.unquoted_line(failure.message)}")
  }

  0
}
