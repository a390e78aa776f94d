// The command line: reads the options and the files, and prints a report.
import cli
import cores
import io
import system
import ./crew { ClimbRate, Crew, Hours, RepairRate, WalkSpeed }
import ./plan
import ./report { Ranking, WorkList }
import ./sharing { DayCount }
import ./trail_files { BadInput, Contents, TrailFiles }
import ./tread { Angle, Grade, GradeLength, Thresholds }

// Finds the stretches of a surveyed trail that are most at risk of erosion.
data Options {
  steep: Grade = 10,            // tread is steep above this grade
  grade_over: GradeLength = 5,  // take the grade over this length, or step by step if it's 0
  fall_line: Angle = 30,        // tread runs straight downhill within this angle
  command: Command,
}

type Command =
  | rank(survey: cli.FileOrDash, drains: cli.File)  // list every stretch as CSV, worst first
  // group the worst stretches into work trips
  | plan(survey: cli.FileOrDash, drains: cli.File, trailheads: cli.File, PlanOptions)

data PlanOptions {
  trips: TripCount = 10,    // plan at most this many trips
  hours: Hours = 8,         // the most that a day may take, with all of its walking
  walk: WalkSpeed = 4,      // the crew's speed on the level
  climb: ClimbRate = 400,   // the climb that adds an hour to a walk
  repair: RepairRate = 50,  // the worn tread that the crew repairs in an hour
  setup: u16 = 10,          // the time to unpack and pack up at each stretch
  camps: cli.File?,         // camp at these places for the stretches that a day trip can't do
  days: DayCount?,          // the most that a camping trip lasts, which is 5 by default
  home_early: Bool,         // with --camps, walk out on the last day of work, if that fits --hours
}
  where days is none or camps is not none, "--days needs --camps",
    not home_early or camps is not none, "--home-early needs --camps"

type TripCount = u32 where it >= 1

Options is cli.Cli {
  steep as "--steep PERCENT",
  grade_over as "--grade-over METERS",
  fall_line as "--fall-line DEGREES",
  command as "COMMAND"
}

PlanOptions is cli.Cli {
  hours as "--hours HOURS",
  walk as "--walk KMH",
  climb as "--climb METERS",
  repair as "--repair METERS",
  setup as "--setup MINUTES",
  camps as "--camps FILE"
}

// Nothing is printed until all of the files have been read and accepted.
claim before io.write_stdout(_) { TrailFiles.read returned _ }

// About how much of a report is made and written at a time.
const part_bytes = 64 << 10

// Makes the parts on all cores, and writes each as soon as its turn comes.
inline fn print<Part: Any>(parts: [Part], text_of: concurrent fn(Part) -> List<u8>) {
  _ = cores.fold(parts, :in_order, 0, text_of, (edit _, take text) => io.write_stdout(text))
}

fn run(options: Options) {
  claim never uses Stdout except [io.write_stdout]

  thresholds = Thresholds {
    steep_grade: options.steep,
    fall_line_angle: options.fall_line,
    grade_over: options.grade_over,
  }

  match options.command {
    :rank(survey, drains) => {
      Contents { trail, .. } = TrailFiles { survey, drains }.read(thresholds)
      ranking = Ranking(trail)
      print(ranking.parts(part_bytes), part => ranking.text(part))
    }
    :plan(survey, drains, trailheads_file, given) => {
      files = TrailFiles { survey, drains, trailheads: trailheads_file, camps: given.camps }
      Contents { trail, trailheads, camps } = files.read(thresholds)
      crew = Crew {
        hours: given.hours,
        walk_speed: given.walk,
        climb_rate: given.climb,
        repair_rate: given.repair,
        setup_minutes: given.setup,
      }

      days = given.days else sharing.usual_days
      made = plan.make(trail, trailheads, crew, given.trips, camps, days, given.home_early)
      work_list = WorkList(made)
      print(work_list.parts(part_bytes), part => work_list.text(part))
    }
  }
}

fn main() -> u8 {
  options = cli.read<Options>("trailwork") catch e { return cli.report(e) }
  run(options) catch e {
    return match e {
      BadInput(bad) => io.report(1, "trailwork: {system.unquoted_line(bad.message)}")
      io.Error(error) if error.reason is :closed => 141
      io.Error(error) => io.report(3, "trailwork: the output is incomplete: {error}")
    }
  }

  0
}
