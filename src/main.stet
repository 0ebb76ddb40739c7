// Reads the command line and the plan, and writes the results. No other module uses ports.
import cli
import io
import system
import unix { Stderr }
import ./advice { Advice }
import ./grid { Grid }
import ./options { Options }
import ./picture/page
import ./plan_file
import ./report
import ./sun_map { SunMap }

// Nothing is saved until its file has been found not to be the plan that was read.
claim before io.save_or_print(out, _) {
  out is some(path) and every io.read_text(plan_path, _) returned _ {
    io.is_same_file(path, plan_path) returned false
  }
}

claim never uses files except [io.read_text, io.is_same_file, io.save_or_print]

data Failure { exit_code: u8, message: Text } where exit_code != 0

fn bad_input(message: Str) -> Failure { Failure { exit_code: 2, message } }
fn lost_output(message: Str) -> Failure { Failure { exit_code: 3, message } }

fn save_picture(path: Path, plan_path: Path, svg: Str) {
  claim before io.save_or_print(_, _) { io.is_same_file(path, plan_path) returned false }

  is_the_plan = io.is_same_file(path, plan_path) catch e { fail lost_output("{e}") }
  if is_the_plan { fail bad_input("--out would overwrite the plan") }
  io.save_or_print(path, add => add(svg)) catch e { fail lost_output("{e}") }
}

// A system that can't tell mustn't stop a picture from being saved.
fn is_stream(path: Path, stream: Path) -> Bool {
  io.is_same_file(path, stream) catch _ { false }
}

fn run(options: Options) {
  // It succeeds only if the system took the whole report, and any picture.
  claim if succeeds {
    any report.summary(_, _, _, _) returned text {
      io.write_stdout(text) returned _ or Stderr.write(text) returned :done
    }
  }

  claim if succeeds and options.out is not none { io.save_or_print returned _ }

  // The advice is for the options' question and cells, and the plan that was read.
  claim before advice.ask(asked, place, squares, _) {
    options.question() == asked
      and squares.cell == options.cell_for(place.ground)
      and any plan_file.read(_) returned given { identical(place, given) }
  }

  text = io.read_text(options.plan.path()) catch e { fail bad_input("{e}") }
  playground = plan_file.read(text) catch e { fail bad_input("{options.plan.text()}: {e.message}") }

  cells = Grid.over(playground.ground, options.cell_for(playground.ground)) catch e {
    fail bad_input(match e {
      :too_fine => "the ground has over {grid.max_cells.with_commas()} cells. Use a larger --cell"
      :too_coarse => "the ground is too narrow to hold the middle of a cell. Use a smaller --cell"
    })
  }

  samples = playground.daylight(playground.date)
  day = SunMap.of(playground, cells, samples)
  var answer: Advice? = none
  if options.question() is some(question) {
    answer = advice.ask(question, playground, cells, day) catch e {
      fail Failure { exit_code: 1, message: report.no_advice_text(e) }
    }
  }

  // This is asked first, since saving replaces the file.
  prints_picture = options.out is some(file) and is_stream(file.path(), "/dev/stdout")
  if options.out is some(file) {
    // A report that's written to a file that was replaced can't be read, though the write succeeds.
    has_report_too = prints_picture and is_stream(file.path(), "/dev/stderr")
    save_picture(file.path(), options.plan.path(), page.draw(playground, cells, samples, answer))
    if has_report_too and not is_stream(file.path(), "/dev/stderr") {
      fail lost_output("the picture replaced the file that the report was to go to")
    }
  }

  summary = report.summary(playground, samples, day, answer)
  if not prints_picture {
    io.write_stdout(summary) catch e { fail lost_output("{e}") }
  } else if Stderr.write(summary) is :failed(reason) {
    fail lost_output("{io.Error { path: "standard error", reason }}")
  }
}

fn main() -> u8 {
  // Apart from --help, only a run that succeeds ends with 0.
  claim if result == 0 { run returned _ or cli.report called }

  options = cli.read<Options>("shadows") catch e { return cli.report(e) }
  run(options) catch failure {
    return io.report(failure.exit_code, "shadows: {system.unquoted_line(failure.message)}")
  }

  0
}
