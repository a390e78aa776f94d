// The command line: reads the options and the files, and prints a report.
import cli
import io
import system
import ./places
import ./report
import ./stretches
import ./survey { Distance, Survey }
import ./survey_file
import ./tread { Angle, Grade, Thresholds }

// Finds the stretches of a surveyed trail that are most at risk of erosion.
data Options {
  steep: Grade = 10,      // tread is steep above this grade
  fall_line: Angle = 30,  // tread runs straight downhill within this angle
  command: Command,
}

type Command =
  | rank(survey: cli.FileOrDash, drains: cli.File)  // list every stretch as CSV, worst first

Options is cli.Cli {
  steep as "--steep PERCENT", fall_line as "--fall-line DEGREES", command as "COMMAND"
}

type BadInput { message: Text }

fn read_survey(file: cli.FileOrDash) -> Survey {
  survey_file.read(io.reader_or_stdin(file.path())) catch e {
    fail match e {
      io.Error(error) => BadInput { message: "{error.unquoted()}" }
      else => BadInput { message: "{file}: {e}" }
    }
  }
}

fn read_text(file: cli.File) -> Text {
  io.read_text(file.path()) catch e { fail BadInput { message: "{e.unquoted()}" } }
}

fn read_drains(file: cli.File, trail: Survey) -> List<Distance> {
  text = read_text(file)
  places.read_drains(text, trail) catch e { fail BadInput { message: "{file}: {e}" } }
}

fn run(options: Options) -> Text {
  thresholds = Thresholds { steep_grade: options.steep, fall_line_angle: options.fall_line }
  match options.command {
    :rank(survey, drains) => {
      trail = read_survey(survey)
      report.ranking(stretches.rank(trail, read_drains(drains, trail), thresholds))
    }
  }
}

fn main() -> u8 {
  options = cli.read<Options>("trailwork") catch e { return cli.report(e) }
  output = run(options) catch e {
    return io.report(1, "trailwork: {system.unquoted_line(e.message)}")
  }

  io.write_stdout(output) catch e {
    if e.reason is :closed { return 141 }
    return io.report(3, "trailwork: the output is incomplete: {e}")
  }

  0
}
